// night-stop [--exact | --csv] [--night NAME] ROUTE
import cli
import io
import system
import ./calendar { Calendar }
import ./report
import ./route_file
import ./spreadsheet

// Finds the chance that a night bus leaves someone behind at each stop, and
// where a smaller relief bus should join the route.
//
// ROUTE is a file like this one, or - for standard input:
//
//   capacity 40
//   relief 12
//   stop Market Square | off 0   | waiting 20:25% 35:50% 50:25%
//   stop Infirmary     | off 1/5 | waiting 2:3 15:1
//
// After "off" is the chance that each rider gets off. After "waiting" is each
// number of people who may be there, with its chance or its relative odds.
//
// A busy night is busy at every stop, so a route may name kinds of night, with
// their odds. "off" and "waiting" then take one entry for all kinds, or one for
// each, in the same order and separated by ";":
//
//   night Quiet | odds 6
//   night Match day
//   stop Stadium | off 10% | waiting 0 1 ; 9:25% 14:75%
//
// Pooled counts from past nights treat the queues as unrelated, and can
// understate the number stranded. Enter each past night as its own kind instead:
//
//   night 2 May
//   night 9 May
//   stop Depot | off 0   | waiting 3 ; 21
//   stop Mill  | off 10% | waiting 5 ; 26
//
// These slips are refused:
//
// - A forgotten ";": with two or more kinds, a "waiting" that's just one bare
//   number for each. Write "2 ; 8" for each kind its own, or "2:1 8:1" for all
//   alike. A pasted row of the wrong length is still pooled.
// - A forgotten "|": a night line with none, whose name holds a "%" or the word
//   "odds". "night Quiet 4" is still a name.
// - A forgotten "%": a bare whole number after "off", other than 0. For 1, write
//   1% or 100%.
// - A second --night.
// - A kind's name that repeats. Here and for --night, invisible direction marks
//   are ignored, and then spaces at the ends. But "ê" as one character still
//   differs from "e" with an accent.
data Options {
  route: cli.FileOrDash,
  exact: Bool,   // print fractions in lowest terms, and round nothing
  csv: Bool,     // print just the stops, as a table for a spreadsheet
  night: Text?,  // report on just this kind of night
}
  where not (csv and exact),
    "--csv can't be used with --exact, since a spreadsheet takes fractions for dates"

Options is cli.Cli { route as "ROUTE", night as "--night NAME" }

table Failure      | exit_code: u8 {
  mistake_in_route | 1
  unreadable       | 2
  unknown_kind     | 2
  output_lost      | 3
}

fn Failure.report(self, message: Str) -> u8 {
  io.report(@exit_code, "night-stop: {system.unquoted_line(message)}")
}

fn main() -> u8 {
  options = cli.read<Options>("night-stop", reject_repeats: true) catch e { return cli.report(e) }
  contents = io.reader_or_stdin(options.route.path()).read_all() catch e {
    return Failure.unreadable.report("{e}")
  }

  text = contents.utf8() else return Failure.unreadable.report("the route isn't UTF-8 text")
  var calendar = route_file.parse(text) catch e {
    return Failure.mistake_in_route.report(e.message())
  }

  var only_night: Text? = none
  if options.night is some(name) {
    kind = calendar.kind_named(name)
      else return Failure.unknown_kind.report("the route has no kind of night called \"{name}\"")
    only_night = kind.name
    calendar = Calendar.of_one_kind(kind.route)
  }

  output = if options.csv {
    spreadsheet.write(calendar)
  } else {
    report.write(calendar, if options.exact { :exact } else { :rounded }, only_night)
  }

  io.with_stdout(print => print(output)) catch e {
    return Failure.output_lost.report("the output is incomplete: {e}")
  }

  0
}
