import ./sample { bound_as }

// A letter in pencil had every verso. This gives the positions of their leaves in the later table,
// with "?" for one that's untraced.
fn found(earlier: Str, later: Str) -> Text {
  book = bound_as(earlier)
  sides = book.sides().filter(side => side.face == :verso)
  trail = Trail { numbering: "pencil", numbers: numbers_of(book, "pencil") }
  trail.trace(bound_as(later), sides)
    .map(now => {
      side = now else return "?"
      expect side.face == :verso
      "{side.position}"
    })
    .join(" ")
}

test "a leaf that was alone in having its number is found wherever it's bound" {
  expect found("/1 /2 /3", "9 /3 /1 /2") == "3 4 2"
}

test "it's untraced if no leaf has that number now, or several do" {
  expect found("/1 /2 /3", "/2 /2 /3") == "? ? 3"
  expect found("/1 /2", "1 2") == "? ?"
}

test "any other leaf is found by its position, whatever the other numberings do" {
  expect found("1/5 2/5 3 4/6", "7/5 /5 1 2/6") == "1 2 3 4"
}

test "but not once its numbering has changed anywhere" {
  for later in ["/5 /5 3 /6 9", "/5 /5 3 /7", "/5 /5 3 4", "/5 /5 /4 /6", "/5 3 /5 /6", "/5 /5 3"] {
    expect found("/5 /5 3 /6", later).starts_with("? ? ? ")
  }
}

test "a leaf that shared its number isn't taken for the one that has kept it" {
  expect found("/5 /5", "/5 /6") == "? ?"
}
