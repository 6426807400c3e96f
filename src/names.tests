import ./route_file

// The route has a kind with the first name. Both ways of comparing it with the second have to go by
// what the supervisor can see of them.
fn expect_compared_as_printed(first: Text, second: Text) {
  route = "capacity 2\nstop S | off 0 | waiting 4\nnight {first} | odds 1\n"
  look_alike = unicode.trim(printable(first)) == unicode.trim(printable(second))
  expect (route_file.parse(route).kind_named(second) is not none) == look_alike
  if look_alike {
    expect route_file.parse("{route}night {second} | odds 1") fails route_file.Mistake {
      problem: :kind_given_twice(_),
      line_number: some(4),
    }
  } else {
    expect route_file.parse("{route}night {second} | odds 1") succeeds
  }
}

table NamePiece  | text: Str {
  letter         | "A"
  space          | " "
  no_break_space | "\u{A0}"
  left_to_right  | "\u{200E}"
  right_to_left  | "\u{200F}"
  arabic_mark    | "\u{61C}"
}

type Pieces = List<NamePiece> where it.size <= 6

test "kinds' names are the same if and only if they print alike" (first: Pieces, second: Pieces) {
  names = [first, second].map(pieces => pieces.map(piece => piece.text).join(""))
  if names.any(name => name.is_blank()) { return }  // A night line needs a name.
  expect_compared_as_printed(names[0], names[1])
}

test "a character is ignored inside a kind's name if and only if the report leaves it out" {
  for code in 0..=0xFFFF {
    char = Char.of(u32(code)) else continue
    if char.is_space() { continue }  // Some of these would end the line.
    if char.is_unsafe_to_print() or unicode.is_default_ignorable(char) {
      expect_compared_as_printed("A{char}B", "AB")
    }
  }
}
