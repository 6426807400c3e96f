// What can be wrong with a route, and the message for each.
part of route_file

// `line_number` is none if the mistake isn't in any one line.
pub data Mistake { problem: Problem, line_number: Int? = none }

pub type Problem =
  | odd_line_ending
  | unknown_line(Text)
  | given_twice(Text)
  | not_a_count(Text)
  | count_too_large(Text)
  | not_a_stop
  | not_a_chance(Text)
  | forgotten_percent(Int)
  | not_odds(Text)
  | wrong_total(Fraction)
  | no_queues
  | not_a_kind
  | forgotten_bar(text: Text, name_and_odds: (Text, Text)?)
  | kind_given_twice(Text)
  | zero_odds
  | wrong_total_of_kinds(Fraction)
  | empty_entry(Text)
  | wrong_entries(keyword: Text, entries: Size, night_lines: Size)
  | forgotten_semicolon(counts: List<Size>)
  | zero_capacity
  | relief_too_large
  | no_capacity
  | no_stops

pub fn Mistake.message(self) -> Text {
  place = if @line_number is some(number) { "line {number}: " } else { "" }
  place + @problem.message()
}

fn Problem.message(self) -> Text {
  match self {
    :odd_line_ending => "it has an unusual line break. Save the file with LF or CR LF line endings"
    :unknown_line(word) =>
      "a line begins with capacity, relief, night, stop or #, and not \"{word}\""
    :given_twice(word) => "there's already a {word} line"
    :not_a_count(text) => "\"{text}\" isn't a whole number of people"
    :count_too_large(text) => "{text} is too many people to count"
    :not_a_stop => "write a stop as in \"stop Market Square | off 10% | waiting 2:25% 6:75%\""
    :not_a_chance(text) => "\"{text}\" isn't a chance from 0 to 1, such as 25%, 0.25 or 1/4"
    :forgotten_percent(1) => {
      "a bare 1 after \"off\" could mean two things. "
        + "Write \"1%\" for one rider in a hundred, or \"100%\" to empty the bus"
    }
    :forgotten_percent(number) =>
      "\"{number}\" isn't a chance from 0 to 1. For a percentage, write \"{number}%\""
    :not_odds(text) => "the odds in \"{text}\" should be a number such as 3, 25%, 0.25 or 1/4"
    :wrong_total(total) => "the chances after \"waiting\" add up to {total.exact()}, and not to 1"
    :no_queues => "some number waiting needs odds above 0. If nobody waits, write \"waiting 0\""
    :not_a_kind => "write a kind of night as in \"night Match day\" or \"night Quiet | odds 6\""
    :forgotten_bar(text, name_and_odds) => {
      (name, odds) = name_and_odds else ("Quiet", "6")
      "a \"|\" goes before the odds, as in \"night {name} | odds {odds}\". "
        + "If it's all a name, write \"night {text} | odds 1\""
    }
    :kind_given_twice(name) => {
      "there's already a kind of night called \"{name}\". "
        + "Give this one another name, or take it out"
    }
    :zero_odds => "a kind of night needs odds above 0"
    :wrong_total_of_kinds(total) => {
      "the chances of the kinds of night add up to {total.exact()}, and not to 1"
    }
    :empty_entry(keyword) => "an entry after \"{keyword}\" is empty"
    :wrong_entries(keyword, entries, night_lines) => {
      named = night_lines.with_noun("night line", "night lines")
      "\"{keyword}\" has {entries} entries, but the route has {named}. "
        + "Give one entry, or one for each kind of night"
    }
    :forgotten_semicolon(counts) => {
      own = counts.map(count => "{count}").join(" ; ")
      alike = counts.map(count => "{count}:1").join(" ")
      "\"waiting\" has a number for each kind of night, but no \";\". "
        + "Write \"{own}\" for each kind its own, or \"{alike}\" for all kinds alike"
    }
    :zero_capacity => "the bus needs room for at least one rider"
    :relief_too_large => "the relief bus has to be smaller than the night bus"
    :no_capacity => "the route needs a line such as \"capacity 40\""
    :no_stops => "the route has no stops"
  }
}
