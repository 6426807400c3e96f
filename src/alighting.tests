fn grid_of(rows: List<List<Size>>) -> Grid {
  fullest = Load { main: rows[0].size - 1, relief: rows.size - 1 }
  Grid { rows: rows.map(row => row.map(cell => nat(cell))), fullest }
}

fn odds(gets_off: Size, stays_on: Size) -> RiderOdds {
  RiderOdds { gets_off: nat(gets_off), stays_on: nat(stays_on) }
}

test "the number who stay on is binomial" {
  expect odds_after(grid_of([[0, 0, 0, 1]]), odds(1, 2)) == grid_of([[1, 6, 12, 8]])
  expect scale(Load { main: 3, relief: 0 }, odds(1, 2)) == nat(27)
}

test "a lighter load is scaled as much as a full one" {
  expect odds_after(grid_of([[0, 1, 0, 0]]), odds(1, 2)) == grid_of([[9, 18, 0, 0]])
}

test "riders get off both buses" {
  expect odds_after(grid_of([[0, 0, 0], [0, 0, 1]]), odds(1, 2)) == grid_of([[1, 4, 4], [2, 8, 8]])
}

test "nobody gets off at a chance of 0, and everybody at a chance of 1" {
  arriving = grid_of([[1, 2], [3, 4]])
  expect odds_after(arriving, odds(0, 1)) == arriving
  expect odds_after(arriving, odds(1, 0)) == grid_of([[10, 0], [0, 0]])
}

type Cells = [[u8; 4]; 3]

fn grid_of_cells(cells: Cells) -> Grid { grid_of(cells.map(row => row.map(cell => Size(cell)))) }

test "the average cost is the same from either side of the stop" (
  odds_cells: Cells,
  cost_cells: Cells,
  gets_off: u8,
) {
  (arriving, costs) = (grid_of_cells(odds_cells), grid_of_cells(cost_cells))
  rider = odds(gets_off, 255 - gets_off)
  expect costs.weighted_sum(odds_after(arriving, rider))
    == costs_before(costs, rider).weighted_sum(arriving)
}
