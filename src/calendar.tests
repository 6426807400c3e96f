import ./fraction { over }
import ./helpers { plain_route }

fn with_odds(all_odds: [Size]) -> Calendar {
  route = plain_route("capacity 2\nstop A | off 0 | waiting 1")
  Calendar { kinds: all_odds.map(odds => Kind { name: "K", odds: fraction.nat(odds), route }) }
}

test "a kind counts by its odds, and not by how many nights it was counted over" {
  expect with_odds([3, 1]).mix([over(1, 2), over(700, 100)]).exact() == "17/8"
}

test "a hundred kinds that were counted over the same nights don't make a long fraction" {
  mixed = with_odds(List.filled(100, Size(1))).mix(List.filled(100, over(3, 1000)))
  expect mixed == over(300, 100_000)
}
