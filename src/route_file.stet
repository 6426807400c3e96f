// Reads a route from the text that a supervisor writes:
//
//     capacity 40
//     relief 12
//     night Quiet | odds 6
//     night Match day
//     stop Market Square | off 10% | waiting 2 5 ; 10:25% 20:50% 30:25%
//
// This file says what's promised of a whole route. Each part does one job, and ends with the spec
// functions that its own claims use.
part route_file/lines, route_file/night_line, route_file/stop_line, route_file/queues
part route_file/numbers, route_file/sharing, route_file/slips, route_file/mistakes
part proofs/route_file

import unicode
import ./boarding { Load }
import ./calendar { Calendar, Kind }
import ./fraction { Fraction, number_in, whole_in }
import ./names { plain_name }
import ./ratio { Ratio }
import ./route { Queue, RiderOdds, Route, Stop }

pub fn parse(text: Str) -> Calendar {
  claim if succeeds { is_calendar_in(result, text.lines()) }

  // A misspelled line is never skipped.
  claim if succeeds {
    every line in text.lines() { is_known_line(line.trim()) }
  }

  lines = text.lines()
  var draft = Draft {}
  for index, line in lines {
    invariant every done in lines[..index] { is_known_line(done.trim()) }
    invariant are_night_lines_read(draft.kinds, after_each("night", lines[..index]))
    invariant are_stop_lines_read(draft.stops, after_each("stop", lines[..index]))
    invariant is_count_in(draft.capacity, after_each("capacity", lines[..index]))
    invariant is_count_in(draft.relief?.capacity, after_each("relief", lines[..index]))

    line_number = index + 1
    draft.add(line.trim(), line_number) catch problem { fail Mistake { problem, line_number } }
  }

  calendar = draft.finish()
  proof draft.becomes_what_is_written(calendar, lines)
  calendar
}

// There's a kind for each night line, in order, or else just one, and each has its own entries.
spec fn is_calendar_in(calendar: Calendar, lines: [[u8]]) -> Bool {
  are_kinds_in(calendar.kinds, after_each("night", lines)) and every at, kind in calendar.kinds {
    is_route_for_kind(kind.route, lines, at, calendar.kinds.size)
  }
}

// The kinds have the names that are written, and odds in the same proportions.
spec fn are_kinds_in(kinds: [Kind], texts: [[u8]]) -> Bool {
  any written: List<WrittenKind> {
    are_night_lines_read(written, texts) and keep_names_and_odds(kinds, written)
  }
}

spec fn keep_names_and_odds(kinds: [Kind], written: [WrittenKind]) -> Bool {
  odds_add_up(written.map(kind => kind.odds))
    and kinds.map(kind => kind.name) == written.map(kind => kind.name)
    and fraction.is_in_proportion(
      kinds.map(kind => kind.odds),
      written.map(kind => kind.odds.number),
    )
}

// The route has a stop for each stop line, in order, and the capacities that are written.
spec fn is_route_for_kind(route: Route, lines: [[u8]], kind: Int, kinds: Int) -> Bool {
  Load { main, relief } = route.capacity
  reliefs = after_each("relief", lines)
  are_stops_for_kind(route.stops, after_each("stop", lines), kind, kinds)
    and is_count_in(main, after_each("capacity", lines))
    and if reliefs.is_empty() { relief == main / 2 } else { is_count_in(relief, reliefs) }
}

spec fn are_stops_for_kind(stops: [Stop], texts: [[u8]], kind: Int, kinds: Int) -> Bool {
  stops.size == texts.size
    and every at, stop in stops { is_stop_for_kind(stop, texts[at], kind, kinds) }
}

// The stop has the name that the text gives, and this kind's chance of getting off and queues.
spec fn is_stop_for_kind(stop: Stop, text: [u8], kind: Int, kinds: Int) -> Bool {
  opaque

  [name, off_part, waiting_part] = text.parts('|') else return false
  stop.name.bytes == name.trim()
    and entry_for_kind(entries_in("off", off_part), kind, kinds) is some(off)
    and is_off_in(stop.rider, off)
    and entry_for_kind(entries_in("waiting", waiting_part), kind, kinds) is some(waiting)
    and are_queues_in(stop.queues, waiting)
    and not is_row_of_kinds(bare_counts_in(entries_in("waiting", waiting_part)), kinds)
}

// There has to be one entry for all kinds, or one for each.
spec fn entry_for_kind(entries: [[u8]], kind: Int, kinds: Int) -> [u8]? {
  if entries.size == 1 {
    entries[0]
  } else if entries.size == kinds {
    entries.get(kind)
  } else {
    none
  }
}
