// How the names of stops and kinds of night are printed, and how they're compared. The two have to
// agree, so that what a supervisor can't see never tells two kinds apart.
import unicode

// A table of one cell makes a name safe to print in just the way that the report's tables do.
pub fn printable(name: Text) -> Text { unicode.format_table([[name]], []).trim_end() }

// These are just the characters that `printable` leaves out, which names.tests checks.
const direction_marks: List<Text> = ["\u{200E}", "\u{200F}", "\u{61C}"]

// Two names are for the same kind if they're equal in this form.
pub fn plain_name(name: Str) -> Text {
  var unmarked: Text = name
  for mark in direction_marks { unmarked = unmarked.replace(mark, "") }
  unicode.trim(unmarked)
}
