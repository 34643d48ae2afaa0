import ./sample { bound_as, photo, spelled }

test "a label is read in the delivery's numbering" {
  book = bound_as("/1 1/2 2/3")
  expect spelled(photo("2v").sides(book)) == "2v"
  expect spelled(Image { ..photo("2v"), numbering: "catalog" }.sides(book)) == "3v"
  expect Image { ..photo("2v"), numbering: none }.sides(book).is_empty()
  expect photo("4r").sides(book).is_empty()
}

test "sides face each other by the binding, and not by their numbers" {
  book = bound_as("/1 /3 /2 / /4")
  expect spelled(photo("1v-3r").sides(book)) == "1v 2r"
  expect spelled(photo("3v-2r").sides(book)) == "2v 3r"
  expect photo(each("1v-2r", "2v-3r", "2v-4r", "4v-5r", "1v-1r")).sides(book).is_empty()
}

test "an image of a number that's on two leaves shows neither, until a person chooses" {
  book = bound_as("/1 /2 /2 /3")
  expect photo("2r").candidates(book) == [2, 3] and photo("2r").sides(book).is_empty()
  expect spelled(Image { ..photo("2r"), settled_on: 3 }.sides(book)) == "3r"
  expect Image { ..photo("2r"), settled_on: each(0, 1, 4, 5) }.sides(book).is_empty()
}

test "the facing page narrows the choice, but doesn't make it" {
  book = bound_as("/1 /2 /2 /3")
  expect photo("1v-2r").candidates(book) == [1] and photo("1v-2r").sides(book).is_empty()
  expect spelled(Image { ..photo("2v-2r"), settled_on: 2 }.sides(book)) == "2v 3r"
}

test "an unreadable image holds nothing, and takes nothing from a readable one" {
  images = [photo("2r"), Image { ..photo("1v-2r"), is_readable: false }]
  expect spelled(held_sides(bound_as("/1 /2"), images).keys()) == "2r"
}
