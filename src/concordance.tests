import ./sample { bound_as }

fn cite(numbering: Numbering?, number: Str) -> Citation {
  Citation { numbering, number: sample.number(number) }
}

test "one number means different leaves in rival numberings" {
  book = bound_as("/1 1/2 2/3")
  expect book.only_leaf(cite("catalog", "2")) == 3
  expect book.only_leaf(cite("pencil", "2")) == 2
  expect book.candidates(cite("catalog", "3")).is_empty()
  expect book.candidates(cite("ink", "1")).is_empty()
}

test "a number that was used twice could mean either leaf" {
  book = bound_as("7 8 7 7bis")
  expect book.candidates(cite("catalog", "7")) == [1, 3]
  expect book.only_leaf(cite("catalog", "7")) is none
  expect book.only_leaf(cite("catalog", "7bis")) == 4
}

test "a number with no numbering is clear only where the numberings don't disagree" {
  book = bound_as("1/1 /2 2/3")
  expect book.candidates(cite(none, "1")) == [1]
  expect book.candidates(cite(none, "2")) == [2, 3]
  expect book.only_leaf(cite(none, "3")) == 3
}
