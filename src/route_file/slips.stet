// Refuses text that could be read as a route, but probably not as the one that was meant. README.md
// lists these slips. Each has a check here, which also finds what its message should offer.
part of route_file

// A row of counts, one for each kind, would be pooled if it lost its ";"s.
fn WrittenStop.refuse_forgotten_semicolon(self, kinds: Size) {
  claim fails == is_row_of_kinds(@bare_counts, kinds)

  if kinds >= 2 and @bare_counts == kinds {
    fail Problem.forgotten_semicolon(@waiting[0].map(queue => queue.people))
  }
}

// How many numbers follow "waiting", or none if there's a ";" or a ":" among them.
fn count_bare_numbers(waiting: [Str]) -> Size? {
  claim result == bare_counts_in(waiting)

  if waiting.size != 1 or waiting[0].has(':') { return none }
  waiting[0].words().list().size
}

// On a night line with no "|", any odds would become part of the name.
fn refuse_forgotten_bar(text: Str) {
  name = plain_name(text)
  if name.has('%') or unicode.words(name).has("odds") {
    fail Problem.forgotten_bar(name, split_off_odds(name))
  }
}

// Splits "Quiet odds 4" into "Quiet" and "4". Returns none unless it's a name followed by odds.
fn split_off_odds(text: Str) -> (Text, Text)? {
  var words = unicode.words(text)
  odds = try words.pop()
  if words.last() == "odds" { _ = words.pop() }
  if words.is_empty() or parse_odds(odds) is none { return none }
  (words.join(" "), odds)
}

// After "off", a bare whole number could be a chance, a percentage or a count of riders. Only for 0
// do those agree.
fn refuse_forgotten_percent(chance: Str) {
  require not chance.is_empty()
  claim fails == is_bare_number(chance)

  if not is_digits(chance) or chance.to_int() == 0 { return }

  // A larger number wouldn't be a chance even with a "%", so its message doesn't offer one.
  if chance.to_int() is some(number) and number <= 100 { fail Problem.forgotten_percent(number) }
  fail Problem.not_a_chance(chance)
}

// There are as many bare numbers as kinds, so they could be meant as one for each.
spec fn is_row_of_kinds(bare_counts: Int?, kinds: Int) -> Bool {
  kinds >= 2 and bare_counts == kinds
}

// How many numbers are waiting, if there's just one entry and it gives no odds.
spec fn bare_counts_in(entries: [[u8]]) -> Int? {
  if entries.size == 1 and not entries[0].has(':') { entries[0].word_list().size } else { none }
}

spec fn is_bare_number(text: [u8]) -> Bool { whole_in(text) is some(whole) and whole != 0 }
