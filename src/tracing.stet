// Finds a sent follow-up's sides in the table as it is now, by the numbering that its letter used.
import ./concordance { Citation, Concordance, Numbering, Numbers, Side }
import ./folio { Number }

// The numbering that a letter used, as it was when the follow-up was recorded.
pub data Trail {
  numbering: Numbering,
  numbers: List<Number?>,  // what each leaf had in that numbering, in the order of the binding
}

pub fn numbers_of(book: Concordance, numbering: Numbering) -> List<Number?> {
  book.leaves.map(numbers => numbers.get(numbering))
}

// The number that the leaf had, if it was alone in having it.
spec fn Trail.sole_number(self, position: Int) -> Number? {
  if not (1 <= position <= @numbers.size) { return none }
  number = try @numbers[position - 1]
  if @numbers.count(each => each == number) == 1 { number } else { none }
}

spec fn Trail.is_as_it_was(self, leaves: [Numbers]) -> Bool {
  leaves.size == @numbers.size
    and every at, numbers in leaves { numbers.get(@numbering) == @numbers[at] }
}

// Whether the side that was sent is the one that's now at `found`.
pub spec fn Trail.finds(self, leaves: [Numbers], sent: Side, found: Side) -> Bool {
  found.face == sent.face and match @sole_number(sent.position) {
    some(number) => Citation { numbering: @numbering, number }.fits_only(leaves, found.position)
    none => found.position == sent.position and @is_as_it_was(leaves)
  }
}

// Where each of these sides is now. It's none for one that's untraced.
pub fn Trail.trace(self, book: Concordance, sides: [Side]) -> List<Side?> {
  claim result.size == sides.size
  claim every at, sent in sides {
    every found: Side { (result[at] == found) == @finds(book.leaves, sent, found) }
  }

  var uses = Map<Number?, Int>()
  for at, number in @numbers {
    invariant every other: Number? {
      (uses.get(other) else 0) == @numbers[..at].count(each => each == other)
    }

    uses.increment(number)
  }

  is_unchanged = numbers_of(book, @numbering) == @numbers
  sides.map(sent => {
    if @numbers.get(sent.position - 1) is some(some(number)) and uses.get(number) == 1 {
      position = try book.only_leaf(Citation { numbering: @numbering, number })
      return Side { position, face: sent.face }
    }

    if is_unchanged { sent } else { none }
  })
}
