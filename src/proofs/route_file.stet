// Why sharing out the entries, once every line has been read, gives each kind those written for it.
part of route_file

proof fn Draft.gives_the_calendar(self, calendar: Calendar, lines: [[u8]]) {
  spec texts = after_each("stop", lines)

  require @gives(calendar), are_stops_spelled(@stops, texts)
  require are_kinds_spelled(@kinds, after_each("night", lines))
  require is_count_in(@capacity, after_each("capacity", lines))
  require is_count_in(@relief?.capacity, after_each("relief", lines))

  claim is_calendar_in(calendar, lines)
}
