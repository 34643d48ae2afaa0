import ./images { Image, held_sides }
import ./passages { missing_sides }
import ./sample { bound_as, passage, photo }

fn asked_for(leaves: Str, ranges: [Str], images: [Image] = []) -> List<Text> {
  book = bound_as(leaves)
  missing = missing_sides(book, ranges.map(each => passage(each)), held_sides(book, images))
  missing.map(side => wording_of(book, "pencil", side))
}

test "missing sides are asked for once, by the library's numbers, in the order of the binding" {
  expect asked_for("2/7 9/8 1/9", ["1v-2v", "2r"]) == ["7r", "7v", "9v"]
}

test "a side that came along in a two-page photograph isn't ordered again" {
  expect asked_for("2/7 9/8 1/9", ["1r-2v"], [photo("7v-8r"), photo("8v-9r")]) == ["7r", "9v"]
}

test "a side is ordered again if its only images are unreadable or in doubt" {
  images = [Image { ..photo("2r"), is_readable: false }, Image { ..photo("2v"), numbering: none }]
  expect asked_for("1/2 2/3", ["1r-1v"], images) == ["2r", "2v"]
}

test "a leaf that the library's number doesn't single out is described" {
  expect asked_for("1 2/5 3/5 4 5", ["1r 3v 5v"]) == [
    "the recto of an unnumbered leaf (the 1st leaf of the volume)",
    "5v, on the 2nd of the 2 leaves numbered 5 (the 3rd leaf of the volume)",
    "the verso of the 2nd unnumbered leaf after 5 (the 5th leaf of the volume)",
  ]
}

expect [11, 21, 112, 1003].map(n => ordinal(n)) == ["11th", "21st", "112th", "1003rd"]
