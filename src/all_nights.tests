import ./calendar { Kind }
import ./helpers { plain_route }
import ./fraction

fn kind_with(name: Str, waiting: Int) -> Kind {
  stop = "stop A | off 0 | waiting {waiting}\n"
  Kind { name, odds: fraction.nat(1), route: plain_route("capacity 10\n{stop}{stop}") }
}

// With the counts pooled as `waiting 2 8`, the risk would be 1/4, and 3/2 would be stranded.
test "a busy night is busy at every stop" {
  found = without_relief(Calendar { kinds: [kind_with("Quiet", 2), kind_with("Busy", 8)] })
  expect found.kinds.map(kind => kind.risk.exact()) == ["0", "1"]
  expect found.overall.risk.exact() == "1/2"
  expect forecast.stranded(found.overall.tallies).exact() == "3"
}
