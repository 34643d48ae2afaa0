import ./sample { bound_as }

// The positions of the leaves whose verso is followed on by some recto, in the pencil numbering.
fn turns(leaves: Str) -> List<Int> {
  book = bound_as(leaves)
  book.sides()
    .filter(side => side.face == :verso)
    .filter(side => book.sides().any(next => follows_on(book, "pencil", side, next)))
    .map(side => side.position)
}

test "a recto is followed by its verso, and that by the next recto" {
  book = bound_as("/13 /14")
  sides = book.sides()
  (at, next) = (each(0..4), each(0..4))
  expect follows_on(book, "pencil", sides[at], sides[next]) == (next == at + 1)
}

test "only the library's numbers count" {
  expect turns("9/1 /2 4/3 4/4") == [1, 2, 3]
  expect turns("1/1 2/3 3/5") == []
}

test "a leaf that's bound out of order doesn't follow on" {
  expect turns("/1 /3 /4 /2 /5") == [2]
  expect turns("/3 /2 /1") == []
  expect turns("/9998 /9999 /0") == [1]
}

test "nothing follows on across a leaf that has no number, or a number that has no leaf" {
  expect turns("/1 7 /2") == []
  expect turns("/12 /14") == []
  expect turns("/12 /13a") == []
}

test "an inserted leaf follows on if it's bound in its place" {
  expect turns("/12 /12* /12b /12bis /13") == [1, 2, 3, 4]
  expect turns("/12 /13 /14 /12a") == [2]
  expect turns("/12 /12b /12a /13") == []
}

test "a side whose number is on two leaves or that has none follows on from nothing" {
  expect turns("/3 /4 /5 /6 /5") == [1]
  book = bound_as("/5 /5 7")
  (side, next) = (book.sides()[each(0..6)], book.sides()[each(0..6)])
  expect not follows_on(book, "pencil", side, next)
}
