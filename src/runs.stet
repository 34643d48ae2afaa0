// Groups the sides that follow on from each other, so that a letter can name them by their two
// ends.
import ./concordance { Citation, Concordance, Numbering, Numbers, Side }
import ./entries { Entry }
import ./folio { Folio, Number, Range, Suffix, Whole }

// ## Which sides follow on

// Counts the sides in the order of the binding.
spec fn place(side: Side) -> Int { side.position * 2 + Int(side.face) }

spec fn folio_at(leaves: [Numbers], library: Numbering, side: Side) -> Folio? {
  if not (1 <= side.position <= leaves.size) { return none }
  Folio { number: try leaves[side.position - 1].get(library), face: side.face }
}

// Whether a photographer who is given the numbers of these two sides gets the same sides by turning
// the leaves from one to the other as by looking for each number, and meets no number that's on two
// leaves or on none.
spec fn is_range(leaves: [Numbers], library: Numbering, first: Side, last: Side) -> Bool {
  from = folio_at(leaves, library, first) else return false
  to = folio_at(leaves, library, last) else return false
  range = Range { first: from, last: to }
  place(first) <= place(last)
    and (every side: Side {
      (place(first) <= place(side) <= place(last))
        == (folio_at(leaves, library, side) is some(folio) and range.covers(folio))
    })
    and (every side: Side {
      if folio_at(leaves, library, side) is some(folio) and range.covers(folio) {
        Citation { numbering: library, number: folio.number }.fits_only(leaves, side.position)
      }
    })
    and every number: Number {
      if number.suffix == :plain and range.covers(Folio { number, face: :recto }) {
        any position: Int {
          Citation { numbering: library, number }.fits(leaves, position)
        }
      }
    }
}

// The second side has to come next both in the binding and in the library's numbers.
fn follows_on(book: Concordance, library: Numbering, side: Side, next: Side) -> Bool {
  claim result == (place(next) == place(side) + 1 and is_range(book.leaves, library, side, next))

  number = sole_number(book, library, side.position) else return false
  if side.face == :recto { return next == Side { ..side, face: :verso } }

  next_number = sole_number(book, library, next.position) else return false
  if next != Side { position: side.position + 1, face: :recto } { return false }

  expected = number_after(book, library, number) else return false
  if expected.rank() < next_number.rank() {
    proof skips_no_number(book.leaves, library, side, next, expected)
  }

  expected == next_number
}

// A leaf that had a number between those of two facing sides would be in their range by its number,
// but not by its place.
proof fn skips_no_number(
  leaves: [Numbers],
  library: Numbering,
  side: Side,
  next: Side,
  skipped: Number,
) {
  require side.face == :verso, next.face == :recto, next.position == side.position + 1
  require is_counted(leaves, library, skipped)
  require folio_at(leaves, library, side) is some(from) and from.number.rank() < skipped.rank()
  require folio_at(leaves, library, next) is some(to) and skipped.rank() < to.number.rank()
  claim not is_range(leaves, library, side, next)

  prove every position: Int {
    if Citation { numbering: library, number: skipped }.fits(leaves, position) {
      folio_at(leaves, library, Side { position, face: :recto })
          == Folio { number: skipped, face: :recto }
        and not is_range(leaves, library, side, next)
    }
  }
}

// Two ranges that share an end make one.
pub proof fn ranges_join(leaves: [Numbers], library: Numbering, a: Side, b: Side, c: Side) {
  require is_range(leaves, library, a, b), is_range(leaves, library, b, c)
  claim is_range(leaves, library, a, c)
}

// The leaf's number, unless another leaf has it too.
fn sole_number(book: Concordance, library: Numbering, position: Int) -> Number? {
  claim every number: Number {
    (result == number) == Citation { numbering: library, number }.fits_only(book.leaves, position)
  }

  number = try book.number_of(position, library)
  if book.only_leaf(Citation { numbering: library, number }) == position { number } else { none }
}

// A range takes every plain number, and an inserted one if some leaf has it.
spec fn is_counted(leaves: [Numbers], library: Numbering, number: Number) -> Bool {
  number.suffix == :plain or any position: Int {
    Citation { numbering: library, number }.fits(leaves, position)
  }
}

fn number_after(book: Concordance, library: Numbering, number: Number) -> Number? {
  claim if result is some(next) {
    number.rank() < next.rank() and is_counted(book.leaves, library, next)
  }

  claim every other: Number {
    if number.rank() < other.rank() and is_counted(book.leaves, library, other) {
      result is some(next) and next.rank() <= other.rank()
    }
  }

  for suffix in Suffix.all {
    inserted = Number { ..number, suffix }
    is_on_a_leaf = book.candidates(Citation { numbering: library, number: inserted }).size > 0
    if inserted.rank() > number.rank() and is_on_a_leaf { return inserted }
  }

  Number { whole: try Whole.of(number.whole + 1) }
}

// ## Grouping the entries

// The sides that share a line. A side that's in no run has one of its own, whose size is 1.
pub data Run { first: Entry, last: Entry, size: Int }

spec fn Run.spans(self, side: Side) -> Bool {
  place(@first.side()) <= place(side) <= place(@last.side())
}

// They're of one kind, and name the same follow-up or the same image. Those go by their ids, as
// two images' names may read the same.
spec fn are_alike(a: Entry, b: Entry, retaken: Map<Side, Int>) -> Bool {
  a.kind == b.kind
    and a.follow_up_id == b.follow_up_id
    and (a.kind != :retake or retaken.get(a.side()) == retaken.get(b.side()))
}

// It's one entry, or a range of entries that are alike.
spec fn Run.is_among(
  self,
  entries: [Entry],
  leaves: [Numbers],
  library: Numbering,
  retaken: Map<Side, Int>,
) -> Bool {
  entries.has(@first)
    and entries.has(@last)
    and @size >= 1
    and @size == place(@last.side()) - place(@first.side()) + 1
    and (@size == 1 or is_range(leaves, library, @first.side(), @last.side()))
    and are_alike(@first, @last, retaken)
    and every side: Side {
      if @spans(side) {
        any entry in entries { entry.side() == side and are_alike(@first, entry, retaken) }
      }
    }
}

spec fn goes_on(
  last: Entry,
  next: Entry,
  leaves: [Numbers],
  library: Numbering,
  retaken: Map<Side, Int>,
) -> Bool {
  are_alike(last, next, retaken)
    and place(next.side()) == place(last.side()) + 1
    and is_range(leaves, library, last.side(), next.side())
}

// No side is lost, repeated or added, and no run stops where it could have gone on into the next.
pub spec fn are_runs_of(
  runs: [Run],
  entries: [Entry],
  leaves: [Numbers],
  library: Numbering,
  retaken: Map<Side, Int>,
) -> Bool {
  (every side: Side {
    runs.count(run => run.spans(side)) == entries.count(entry => entry.side() == side)
  })
    and (every run in runs { run.is_among(entries, leaves, library, retaken) })
    and every at in 1..runs.size {
      not goes_on(runs[at - 1].last, runs[at].first, leaves, library, retaken)
    }
}

// The entries are in the order of the binding. `retaken` has the id of the image that each retake
// names.
pub fn runs_of(
  book: Concordance,
  library: Numbering,
  entries: [Entry],
  retaken: Map<Side, Int>,
) -> List<Run> {
  claim are_runs_of(result, entries, book.leaves, library, retaken)
  claim result.is_empty() == entries.is_empty()

  var found = List<Run>()
  for at, entry in entries {
    invariant found.is_empty() == (at == 0)
    invariant every side: Side {
      found.count(run => run.spans(side)) == entries[..at].count(done => done.side() == side)
    }

    invariant every run in found { run.is_among(entries, book.leaves, library, retaken) }
    invariant every nth in 1..found.size {
      not goes_on(found[nth - 1].last, found[nth].first, book.leaves, library, retaken)
    }

    if found.last() is some(run)
        and may_share_a_line(run.last, entry, retaken)
        and follows_on(book, library, run.last.side(), entry.side()) {
      if run.size > 1 {
        proof ranges_join(book.leaves, library, run.first.side(), run.last.side(), entry.side())
      }

      found[found.size - 1] = Run { first: run.first, last: entry, size: run.size + 1 }
    } else {
      found.push(Run { first: entry, last: entry, size: 1 })
    }
  }

  found
}

fn may_share_a_line(a: Entry, b: Entry, retaken: Map<Side, Int>) -> Bool {
  a.kind == b.kind and a.follow_up_id == b.follow_up_id and match a.kind {
    :new | :reminder => true
    :retake => retaken.get(a.side()) == retaken.get(b.side())
  }
}
