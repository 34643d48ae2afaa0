expect Number.read("12bis") == Number { whole: 12, suffix: :bis }
expect Number.read("012") == Number { whole: 12 }
expect Folio.read("12terr") == Folio { number: Number { whole: 12, suffix: :ter }, face: :recto }

test "what isn't a leaf's number is refused" {
  expect Number.read(each("", "bis", "-1", "+1", "10000", "12r", "12 ", "1.5", "١٢", "12é")) is none
}

test "a side needs its r or v, so that an Arabist's 12a and 12b are never taken for other leaves" {
  text = each("12", "12a", "12b", "12ter", "12a-13b", "r")
  expect Label.read(text) is none and Range.read(text) is none
}

test "an opening is a verso and then a recto, whatever their numbers" {
  expect Label.read("40v-13r") == :opening(Number { whole: 40 }, Number { whole: 13 })
  expect Label.read(each("12r-12v", "12r-13r", "12v-13v", "12v-", "12v-13r-13v")) is none
}

test "a range can't run backward" {
  expect Range.read(each("13r-12v", "12v-12r", "12bisr-12v")) is none
}

fn covers(range: Str, folio: Str) -> Bool {
  (Range.read(range) else panic("a range")).covers(Folio.read(folio) else panic("a side"))
}

test "a range has its ends, and the inserted leaves between them" {
  expect ["9v", "10r", "10bisv", "11r"].all(folio => covers("9v-11r", folio))
  expect not ["9r", "11v", "11ar", "100r"].any(folio => covers("9v-11r", folio))
}

test "what is written reads back" (label: Label, a: Folio, b: Folio) {
  expect Label.read("{label}") == label
  range = if a.rank() <= b.rank() {
    Range { first: a, last: b }
  } else {
    Range { first: b, last: a }
  }

  expect Range.read("{range}") == range
}
