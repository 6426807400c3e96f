// Why sharing out the entries, once every line has been read, gives each kind those written for it.
part of route_file

spec fn WrittenStop.gives(self, stop: Stop, kind: Int, kinds: Int) -> Bool {
  stop.name == @name
    and (@off.size == 1 or @off.size == kinds)
    and @off.get(if @off.size == 1 { 0 } else { kind }) == stop.rider
    and (@waiting.size == 1 or @waiting.size == kinds)
    and @waiting.get(if @waiting.size == 1 { 0 } else { kind }) == stop.queues
    and (kinds < 2 or @bare_counts != kinds)
}

spec fn Draft.gives_stops(self, stops: [Stop], kind: Int) -> Bool {
  stops.size == @stops.size
    and every at, stop in stops { @stops[at].gives(stop, kind, @kinds.size) }
}

spec fn Draft.gives(self, calendar: Calendar) -> Bool {
  kinds = calendar.kinds
  has_kinds = if @kinds.is_empty() {
    kinds.size == 1 and kinds[0].name.is_empty()
  } else {
    kinds.size == @kinds.size and are_kinds_of(kinds, @kinds)
  }

  has_kinds and every at, kind in kinds {
    Load { main, relief } = kind.route.capacity
    @capacity == main
      and relief == (@relief?.capacity else (main / 2))
      and @gives_stops(kind.route.stops, at)
  }
}

proof fn Draft.gives_the_calendar(self, calendar: Calendar, lines: [[u8]]) {
  spec texts = after_each("stop", lines)

  require @gives(calendar), are_stops_spelled(@stops, texts)
  require are_kinds_spelled(@kinds, after_each("night", lines))
  require is_count_in(@capacity, after_each("capacity", lines))
  require is_count_in(@relief?.capacity, after_each("relief", lines))

  claim is_calendar_in(calendar, lines)
}
