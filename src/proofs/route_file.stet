// Why sharing out the entries, once every line has been read, gives each kind those written for it.
part of route_file

proof fn Draft.becomes_what_is_written(self, calendar: Calendar, lines: [[u8]]) {
  spec texts = after_each("stop", lines)

  require @becomes(calendar), are_stop_lines_read(@stops, texts)
  require are_night_lines_read(@kinds, after_each("night", lines))
  require is_count_in(@capacity, after_each("capacity", lines))
  require is_count_in(@relief?.capacity, after_each("relief", lines))

  claim is_calendar_in(calendar, lines)
}
