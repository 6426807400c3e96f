// Once every line has been read, shares out the stops' entries among the kinds of night.
part of route_file

fn Draft.finish(self) -> Calendar {
  claim if succeeds { @becomes(result) }

  main = @capacity else fail Mistake { problem: :no_capacity }
  if @stops.is_empty() { fail Mistake { problem: :no_stops } }
  if @relief is some(relief) and relief.capacity >= main {
    fail Mistake { problem: :relief_too_large, line_number: relief.line_number }
  }

  capacity = Load { main, relief: @relief?.capacity else (main / 2) }
  if wrong_total(@kinds.map(kind => kind.odds)) is some(total) {
    fail Mistake { problem: :wrong_total_of_kinds(total) }
  }

  odds = fraction.in_whole_numbers(@kinds.map(kind => kind.odds.number))
  var kinds = List<Kind>()
  for at, kind in @kinds {
    invariant kinds.size == at and every done, found in kinds {
      found.name == @kinds[done].name
        and found.odds == odds[done]
        and found.route.capacity == capacity
        and @shares_out_stops(found.route.stops, done)
    }

    kinds.push(Kind { name: kind.name, odds: odds[at], route: @route_on(at, capacity) })
  }

  prove kinds.map(kind => kind.odds) == odds
  Calendar { kinds }
}

fn Draft.route_on(self, kind: Size, capacity: Load) -> Route {
  claim if succeeds {
    result.capacity == capacity and @shares_out_stops(result.stops, kind)
  }

  stops = @stops.map(stop => {
    stop.on(kind, @kinds) catch problem { fail Mistake { problem, line_number: stop.line_number } }
  })

  Route { stops, capacity }
}

// The stop as it is on one kind of night. `kind` is an index in `kinds`.
fn WrittenStop.on(self, kind: Size, kinds: [WrittenKind]) -> Stop {
  claim if succeeds { @shares_out(result, kind, kinds.size) }

  @refuse_forgotten_semicolon(kinds.size)
  Stop {
    name: @name,
    rider: @off[entry_index(kind, kinds, "off", @off.size)],
    queues: @waiting[entry_index(kind, kinds, "waiting", @waiting.size)],
  }
}

fn entry_index(kind: Size, kinds: [WrittenKind], keyword: Str, entries: Size) -> Size {
  if entries == 1 { return 0 }
  if entries == kinds.size { return kind }

  night_lines = kinds.count(written => written.name is not none)
  fail Problem.wrong_entries(keyword, entries, night_lines)
}

spec fn Draft.becomes(self, calendar: Calendar) -> Bool {
  kinds = calendar.kinds
  kinds.size == @kinds.size and keep_names_and_odds(kinds, @kinds) and every at, kind in kinds {
    Load { main, relief } = kind.route.capacity
    @capacity == main
      and relief == (@relief?.capacity else (main / 2))
      and @shares_out_stops(kind.route.stops, at)
  }
}

spec fn Draft.shares_out_stops(self, stops: [Stop], kind: Int) -> Bool {
  stops.size == @stops.size
    and every at, stop in stops { @stops[at].shares_out(stop, kind, @kinds.size) }
}

// The stop has this kind's entries, out of those that were written.
spec fn WrittenStop.shares_out(self, stop: Stop, kind: Int, kinds: Int) -> Bool {
  stop.name == @name
    and (@off.size == 1 or @off.size == kinds)
    and @off.get(if @off.size == 1 { 0 } else { kind }) == stop.rider
    and (@waiting.size == 1 or @waiting.size == kinds)
    and @waiting.get(if @waiting.size == 1 { 0 } else { kind }) == stop.queues
    and not is_row_of_kinds(@bare_counts, kinds)
}
