// Which sides follow on from each other, so that a letter can name them by their two ends.
import ./concordance { Citation, Concordance, Numbering, Numbers, Side }
import ./folio { Folio, Number, Range, Suffix, Whole }

// Counts the sides in the order of the binding.
pub spec fn place(side: Side) -> Int { side.position * 2 + Int(side.face) }

pub spec fn folio_at(leaves: [Numbers], library: Numbering, side: Side) -> Folio? {
  if not (1 <= side.position <= leaves.size) { return none }
  Folio { number: try leaves[side.position - 1].get(library), face: side.face }
}

// Whether a photographer who is given the numbers of these two sides gets the same sides by turning
// the leaves from one to the other as by looking for each number, and meets no number that's on two
// leaves or on none.
pub spec fn is_range(leaves: [Numbers], library: Numbering, first: Side, last: Side) -> Bool {
  from = folio_at(leaves, library, first) else return false
  to = folio_at(leaves, library, last) else return false
  range = Range { first: from, last: to }
  place(first) <= place(last)
    and (every side: Side {
      (place(first) <= place(side) <= place(last))
        == (folio_at(leaves, library, side) is some(folio) and range.covers(folio))
    })
    and (every side: Side {
      if folio_at(leaves, library, side) is some(folio) and range.covers(folio) {
        Citation { numbering: library, number: folio.number }.fits_only(leaves, side.position)
      }
    })
    and every number: Number {
      if number.suffix == :plain and range.covers(Folio { number, face: :recto }) {
        any position: Int {
          Citation { numbering: library, number }.fits(leaves, position)
        }
      }
    }
}

// The second side has to come next both in the binding and in the library's numbers.
pub fn follows_on(book: Concordance, library: Numbering, side: Side, next: Side) -> Bool {
  claim result == (place(next) == place(side) + 1 and is_range(book.leaves, library, side, next))

  number = sole_number(book, library, side.position) else return false
  if side.face == :recto { return next == Side { ..side, face: :verso } }

  next_number = sole_number(book, library, next.position) else return false
  next == Side { position: side.position + 1, face: :recto }
    and number_after(book, library, number) == next_number
}

// The leaf's number, unless another leaf has it too.
fn sole_number(book: Concordance, library: Numbering, position: Int) -> Number? {
  number = try book.number_of(position, library)
  if book.only_leaf(Citation { numbering: library, number }) == position { number } else { none }
}

// What a range takes next: an inserted number if some leaf has it, and otherwise the next plain
// one.
fn number_after(book: Concordance, library: Numbering, number: Number) -> Number? {
  for suffix in Suffix.all {
    inserted = Number { ..number, suffix }
    is_on_a_leaf = book.candidates(Citation { numbering: library, number: inserted }).size > 0
    if inserted.rank() > number.rank() and is_on_a_leaf { return inserted }
  }

  Number { whole: try Whole.of(number.whole + 1) }
}
