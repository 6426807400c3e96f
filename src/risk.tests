import ./model { SmallRoute }
import ./helpers { plain_route }

fn risk_of(text: Str, relief_start: Size?) -> Text {
  on_whole_route(plain_route(text), relief_start).exact()
}

test "a night on which people are left at two stops counts once" {
  route =
    "capacity 3\nrelief 1\nstop Depot | off 0 | waiting 1 5\nstop Mill | off 1/2 | waiting 0 3"

  // The stops' own risks are 1/2 and 11/32. With one rider from the depot, it's 1/4 at the mill.
  expect risk_of(route, none) == "5/8"
  expect risk_of(route, 0) == "1/2"
}

test "the largest buses, or the largest queue, take no longer than small ones" {
  most = Size.largest()
  expect risk_of("capacity {most}\nrelief {most - 1}\nstop A | off 0 | waiting 2", 0) == "0"
  expect risk_of("capacity 2\nstop A | off 0 | waiting 0 {most}", 0) == "1/2"
}

test "the risk is the one from playing out every night, from any start" (small: SmallRoute) {
  expect_modeled_risks(small)
}

test "the risk is the model's on its busiest route" { expect_modeled_risks(model.busiest_route()) }

fn expect_modeled_risks(small: SmallRoute) {
  expect risk_of(small.file(), none) == model.whole_route(small.play(none)).risk.exact()
  for start in 0..small.stops.size {
    expect risk_of(small.file(), start) == model.whole_route(small.play(start)).risk.exact()
  }
}
