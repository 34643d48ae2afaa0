import ./images { held_sides }
import ./sample { bound_as, number, passage, photo, spelled }

fn settled(ranges: Str, text: Str, positions: [Int]) -> Passage {
  Passage { ..passage(ranges), settled: Map.of_pairs([(number(text), copy positions)]) }
}

fn status_with_all_held(wanted: Passage, book: Concordance) -> Status {
  wanted.progress(book, Set.of(book.sides())).status
}

test "a range follows its numbers to wherever the leaves are bound" {
  expect spelled(passage("1v-3r").sides(bound_as("1 3 9 2bis 2"))) == "1v 2r 4r 4v 5r 5v"
}

test "ranges that overlap ask for a side once" {
  expect spelled(passage("2r 1v-2r").sides(bound_as("1 2"))) == "1v 2r"
}

test "a passage is complete once its last side is held" {
  (book, wanted) = (bound_as("/1 1/2 2/3"), passage("1r-2r"))
  before = wanted.progress(book, held_sides(book, [photo("1r"), photo("2v-3r")]))
  expect before.status == :incomplete and spelled(before.missing) == "2r"
  expect wanted.progress(book, held_sides(book, [photo("1v-2r"), photo("2v-3r")])).status
    == :complete
}

test "a repeated number is flagged, even inside a range whose leaves are all held" {
  book = bound_as("1 2 2 3")
  expect passage("1r-3v").unsettled_numbers(book) == [number("2")]
  expect status_with_all_held(passage("1r-3v"), book) == :flagged
  expect status_with_all_held(passage("1r 3r"), book) == :complete
}

test "a person may choose one of the leaves, or all of both" {
  book = bound_as("1 2 2 3")
  expect spelled(settled("1v-2r", "2", [3]).sides(book)) == "1v 3r"
  expect spelled(settled("1v-2r", "2", [2, 3]).sides(book)) == "1v 2r 2v 3r 3v"
}

test "a number that's on no leaf is flagged, until a person says that it was skipped" {
  book = bound_as("1 3")
  expect passage("1r-3bisr").unsettled_numbers(book) == [number("2"), number("3bis")]
  expect status_with_all_held(settled("1r-3v", "2", []), book) == :complete
}

test "each gap that a passage runs across is passed over, and none that it stops at" {
  book = bound_as("/ 1 / 2 / / 3 / 4 /")
  expect passage("1r-4v").passed_over(book) == [3, 5, 6, 8]
  expect passage("3v 4r 1v-2r").passed_over(book) == [3, 8]
  expect passage("1r 2r 3v 4v").passed_over(book) == []
  expect passage("1r-4v").passed_over(bound_as("")) == []
  expect settled("1r-3v", "2", []).passed_over(bound_as("1 / 3")) == [2]
}

test "a passage of no leaves is never complete" {
  expect status_with_all_held(passage("2r"), bound_as("")) == :flagged
  expect status_with_all_held(settled("2r", "2", []), bound_as("1 3")) == :empty
}
