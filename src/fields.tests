// These are the characters after which Unicode says that a line has to end.
const line_breaks: [Char] = ['\n', '\u{b}', '\u{c}', '\r', '\u{85}', '\u{2028}', '\u{2029}']

test "a name has no line break, wherever it's put" {
  (before, after) = (each("", "Hunt"), each("", "214"))
  for line_break in line_breaks { expect not is_name("{before}{line_break}{after}") }
}

test "a name may be in Arabic, with the marks that set its direction and join its letters" {
  expect is_name("\u{2067}الجبر\u{200c}والمقابلة\u{2069}\u{200f} (MS. Huntington\u{a0}214)")
}

test "a line break in an older name is written as a space" {
  for line_break in line_breaks {
    expect on_one_line("الجبر{line_break}1.tif") == "الجبر 1.tif"
  }
}
