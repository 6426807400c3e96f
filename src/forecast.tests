import ./model { SmallRoute }
import ./helpers { plain_route }

// The risk, and the averages waiting, boarding, left, on the night bus and on the relief bus.
fn figures(tally: Tally) -> List<Text> {
  [
    tally.bad_nights,
    tally.waiting,
    tally.boarded,
    tally.left,
    tally.main_load,
    tally.relief_load,
  ].map(count => tally.per_night(count).exact())
}

test "a route worked out by hand" {
  route = plain_route("""
    capacity 2
    stop A | off 0 | waiting 1 3
    stop B | off 1/2 | waiting 1
    """)
  tallies = follow(route, none)
  expect figures(tallies[0]) == ["1/2", "2", "3/2", "1/2", "3/2", "0"]

  // The bus leaves A full on half the nights, and both riders stay on in a quarter of those.
  expect figures(tallies[1]) == ["1/8", "1", "7/8", "1/8", "13/8", "0"]
  expect stranded(tallies).exact() == "5/8"
}

test "the places of those who get off are free at the same stop" {
  route = plain_route("capacity 3\nstop A | off 0 | waiting 3\nstop B | off 100% | waiting 3")
  expect figures(follow(route, none)[1]) == ["0", "3", "3", "0", "3", "0"]
}

test "the largest capacity, or the largest queue, takes no longer than a small one" {
  most = Size.largest()
  roomy = plain_route("capacity {most}\nstop A | off 0 | waiting 2")
  crowded = plain_route("capacity 2\nstop A | off 0 | waiting {most}")
  expect stranded(follow(roomy, 0)).exact() == "0"
  expect stranded(follow(crowded, 0)).exact() == "{most - 3}"
}

test "every figure is the one from playing out every night" (small: SmallRoute) {
  expect_modeled_figures(small)
}

test "every figure is the model's on its busiest route" {
  expect_modeled_figures(model.busiest_route())
}

fn expect_modeled_figures(small: SmallRoute) {
  route = plain_route(small.file())
  expect follow(route, none).map(figures) == small.play(none).map(stop => stop.exact())
  for start in 0..small.stops.size {
    expect follow(route, start).map(figures) == small.play(start).map(stop => stop.exact())
  }
}
