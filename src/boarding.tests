const both_buses = Load { main: 10, relief: 4 }

test "the relief bus takes nobody while the night bus has room" {
  expect board(Load { main: 7, relief: 1 }, both_buses, 3)
    == Boarding { load: Load { main: 10, relief: 1 }, boarded: 3, left: 0 }
}

test "people are left once both buses are full" {
  expect board(Load { main: 7, relief: 1 }, both_buses, 8)
    == Boarding { load: both_buses, boarded: 6, left: 2 }
}

test "a relief bus that hasn't joined takes nobody" {
  alone = Load { main: 10, relief: 0 }
  expect board(alone, alone, 5) == Boarding { load: alone, boarded: 0, left: 5 }
}
