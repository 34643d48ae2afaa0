// Which sides follow on from each other, so that a letter can name them by their two ends.
import ./concordance { Citation, Concordance, Numbering, Numbers, Side }
import ./folio { Folio, Number, Range, Suffix, Whole }

// Counts the sides in the order of the binding.
pub spec fn place(side: Side) -> Int { side.position * 2 + Int(side.face) }

pub spec fn folio_at(leaves: [Numbers], library: Numbering, side: Side) -> Folio? {
  if not (1 <= side.position <= leaves.size) { return none }
  Folio { number: try leaves[side.position - 1].get(library), face: side.face }
}

// Whether a photographer who is given the numbers of these two sides gets the same sides by turning
// the leaves from one to the other as by looking for each number, and meets no number that's on two
// leaves or on none.
pub spec fn is_range(leaves: [Numbers], library: Numbering, first: Side, last: Side) -> Bool {
  from = folio_at(leaves, library, first) else return false
  to = folio_at(leaves, library, last) else return false
  range = Range { first: from, last: to }
  place(first) <= place(last)
    and (every side: Side {
      (place(first) <= place(side) <= place(last))
        == (folio_at(leaves, library, side) is some(folio) and range.covers(folio))
    })
    and (every side: Side {
      if folio_at(leaves, library, side) is some(folio) and range.covers(folio) {
        Citation { numbering: library, number: folio.number }.fits_only(leaves, side.position)
      }
    })
    and every number: Number {
      if number.suffix == :plain and range.covers(Folio { number, face: :recto }) {
        any position: Int {
          Citation { numbering: library, number }.fits(leaves, position)
        }
      }
    }
}

// The second side has to come next both in the binding and in the library's numbers.
pub fn follows_on(book: Concordance, library: Numbering, side: Side, next: Side) -> Bool {
  claim result == (place(next) == place(side) + 1 and is_range(book.leaves, library, side, next))

  number = sole_number(book, library, side.position) else return false
  if side.face == :recto { return next == Side { ..side, face: :verso } }

  next_number = sole_number(book, library, next.position) else return false
  if next != Side { position: side.position + 1, face: :recto } { return false }

  expected = number_after(book, library, number) else return false
  if expected.rank() < next_number.rank() {
    proof skips_no_number(book.leaves, library, side, next, expected)
  }

  expected == next_number
}

// A leaf that had a number between those of two facing sides would be in their range by its number,
// but not by its place.
proof fn skips_no_number(
  leaves: [Numbers],
  library: Numbering,
  side: Side,
  next: Side,
  skipped: Number,
) {
  require side.face == :verso, next.face == :recto, next.position == side.position + 1
  require is_counted(leaves, library, skipped)
  require folio_at(leaves, library, side) is some(from) and from.number.rank() < skipped.rank()
  require folio_at(leaves, library, next) is some(to) and skipped.rank() < to.number.rank()
  claim not is_range(leaves, library, side, next)

  prove every position: Int {
    if Citation { numbering: library, number: skipped }.fits(leaves, position) {
      folio_at(leaves, library, Side { position, face: :recto })
          == Folio { number: skipped, face: :recto }
        and not is_range(leaves, library, side, next)
    }
  }
}

// Two ranges that share an end make one.
pub proof fn ranges_join(leaves: [Numbers], library: Numbering, a: Side, b: Side, c: Side) {
  require is_range(leaves, library, a, b), is_range(leaves, library, b, c)
  claim is_range(leaves, library, a, c)
}

// The leaf's number, unless another leaf has it too.
fn sole_number(book: Concordance, library: Numbering, position: Int) -> Number? {
  claim every number: Number {
    (result == number) == Citation { numbering: library, number }.fits_only(book.leaves, position)
  }

  number = try book.number_of(position, library)
  if book.only_leaf(Citation { numbering: library, number }) == position { number } else { none }
}

// A range takes every plain number, and an inserted one if some leaf has it.
spec fn is_counted(leaves: [Numbers], library: Numbering, number: Number) -> Bool {
  number.suffix == :plain or any position: Int {
    Citation { numbering: library, number }.fits(leaves, position)
  }
}

fn number_after(book: Concordance, library: Numbering, number: Number) -> Number? {
  claim if result is some(next) {
    number.rank() < next.rank() and is_counted(book.leaves, library, next)
  }

  claim every other: Number {
    if number.rank() < other.rank() and is_counted(book.leaves, library, other) {
      result is some(next) and next.rank() <= other.rank()
    }
  }

  for suffix in Suffix.all {
    inserted = Number { ..number, suffix }
    is_on_a_leaf = book.candidates(Citation { numbering: library, number: inserted }).size > 0
    if inserted.rank() > number.rank() and is_on_a_leaf { return inserted }
  }

  Number { whole: try Whole.of(number.whole + 1) }
}
