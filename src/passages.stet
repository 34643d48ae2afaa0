// Which physical sides a passage asks for, and whether the historian holds them all.
import json { Json }
import ./concordance { Citation, Concordance, Numbering, Numbers, Side, counts_in }
import ./folio { Folio, Number, Range }

pub data Passage {
  numbering: Numbering,
  ranges: List<Range>,
  // The leaves that a person says a number means here. There are none if the numbering skipped it,
  // or its leaf is lost.
  settled: Map<Number, List<Int>> = Map(),
}

pub fn Passage.cite(self, number: Number) -> Citation {
  claim result.numbering == @numbering and result.number == number

  Citation { numbering: @numbering, number }
}

fn Passage.covers(self, folio: Folio) -> Bool { @ranges.any(range => range.covers(folio)) }

// A draft asks this of every passage for every side, and most ranges are nowhere near the number.
// So those are passed by before any rank is worked out.
fn Passage.touches(self, number: Number) -> Bool {
  claim result == @reaches(number)

  for range in @ranges {
    if not (range.first.number.whole <= number.whole <= range.last.number.whole) { continue }
    if range.covers(Folio { number, face: :recto })
        or range.covers(Folio { number, face: :verso }) {
      return true
    }
  }

  false
}

// ## The sides that it asks for

// If a number is settled as several leaves, the text runs from one into the next. So both sides of
// each are wanted, even where a range stops halfway through that number.
pub spec fn Passage.requests(self, leaves: [Numbers], side: Side) -> Bool {
  if not (1 <= side.position <= leaves.size) { return false }
  number = leaves[side.position - 1].get(@numbering) else return false
  is_in_range = any range in @ranges { range.covers(Folio { number, face: side.face }) }
  if @cite(number).fits_only(leaves, side.position) { return is_in_range }

  chosen = @settled.get(number) else return false
  chosen.has(side.position) and (is_in_range or (chosen.size > 1 and @reaches(number)))
}

spec fn Passage.reaches(self, number: Number) -> Bool {
  any range in @ranges {
    range.covers(Folio { number, face: :recto }) or range.covers(Folio { number, face: :verso })
  }
}

pub fn Passage.asks_for(self, book: Concordance, side: Side) -> Bool {
  claim result == @requests(book.leaves, side)

  number = book.number_of(side.position, @numbering) else return false
  if not @touches(number) { return false }

  folio = Folio { number, face: side.face }
  if book.only_leaf(@cite(number)) == side.position { return @covers(folio) }

  chosen = @settled.get(number) else return false
  chosen.has(side.position) and (chosen.size > 1 or @covers(folio))
}

// They're in the order of the binding.
pub fn Passage.sides(self, book: Concordance) -> List<Side> {
  claim every side: Side { result.has(side) == @requests(book.leaves, side) }
  claim every side: Side { result.count(each => each == side) <= 1 }

  book.sides().filter(side => @asks_for(book, side))
}

// The sides that any of the passages asks for and that aren't held, in the order of the binding.
pub fn missing_sides(book: Concordance, passages: [Passage], held: Set<Side>) -> List<Side> {
  claim every side: Side {
    result.has(side)
      == (not held.has(side) and any passage in passages { passage.requests(book.leaves, side) })
  }

  claim every side: Side { result.count(each => each == side) <= 1 }

  book.sides().filter(side => {
    not held.has(side) and passages.any(passage => passage.asks_for(book, side))
  })
}

// ## The leaves that its numbering missed

spec fn Passage.counts(self, leaves: [Numbers], position: Int) -> Bool {
  1 <= position <= leaves.size and leaves[position - 1].has(@numbering)
}

// Whether it wants the sides on either hand of a gap in its numbering. A side that's wanted is on a
// leaf that has a number, so these two are the nearest such leaves to any that's between them.
spec fn Passage.runs_across(self, leaves: [Numbers], before: Int, after: Int) -> Bool {
  @requests(leaves, Side { position: before, face: :verso })
    and @requests(leaves, Side { position: after, face: :recto })
    and every position: Int {
      if before < position < after { not @counts(leaves, position) }
    }
}

pub spec fn Passage.passes_over(self, leaves: [Numbers], position: Int) -> Bool {
  any before: Int, after: Int {
    before < position < after and @runs_across(leaves, before, after)
  }
}

// The positions of the unnumbered leaves that its text may run through.
pub fn Passage.passed_over(self, book: Concordance) -> List<Int> {
  claim every position: Int { result.has(position) == @passes_over(book.leaves, position) }
  claim every at in 1..result.size { result[at - 1] < result[at] }

  var found = List<Int>(), before = 0  // That's the last numbered leaf, or 0 until there's one.
  for after in 1..book.leaves.size + 1 {
    invariant 0 <= before < after and (before == 0 or @counts(book.leaves, before))
    invariant every position: Int {
      if before < position < after { not @counts(book.leaves, position) }
    }

    invariant every position: Int {
      found.has(position) == (position < before and @passes_over(book.leaves, position))
    }

    invariant every at in 1..found.size { found[at - 1] < found[at] }

    if book.number_of(after, @numbering) is none { continue }
    prove every position in before..after {
      @passes_over(book.leaves, position)
        == (position > before and @runs_across(book.leaves, before, after))
    }

    if after > before + 1
        and @asks_for(book, Side { position: before, face: :verso })
        and @asks_for(book, Side { position: after, face: :recto }) {
      for missed in before + 1..after {
        invariant every position: Int {
          found.has(position) == (position < missed and @passes_over(book.leaves, position))
        }

        invariant every at in 1..found.size { found[at - 1] < found[at] }

        found.push(missed)
      }
    }

    before = after
  }

  prove every position: Int {
    if @passes_over(book.leaves, position) { position < before }
  }

  found
}

// ## The numbers that are doubtful

// A range implies every plain number in it, even one that the table lacks, as that leaf may be
// lost.
spec fn Passage.implies(self, leaves: [Numbers], number: Number) -> Bool {
  is_named = any range in @ranges { range.names(number) }
  is_on_a_leaf = any numbers in leaves { numbers.get(@numbering) == number }
  @reaches(number) and (is_named or is_on_a_leaf)
}

fn Passage.numbers(self, book: Concordance) -> List<Number> {
  claim every number: Number { result.has(number) == @implies(book.leaves, number) }

  var known = book.numbers_in(@numbering)
  spec on_leaves = known
  for at, range in @ranges {
    invariant every number: Number {
      known.has(number)
        == (on_leaves.has(number) or any done in @ranges[..at] { done.names(number) })
    }

    known.extend(range.numbers())
  }

  known.keys().filter(number => @touches(number))
}

pub spec fn Passage.has_doubtful_number(self, leaves: [Numbers], number: Number) -> Bool {
  @implies(leaves, number) and every position: Int { not @cite(number).fits_only(leaves, position) }
}

// The numbers that fit no leaf or several, whether or not they've been settled.
pub fn Passage.doubtful_numbers(self, book: Concordance) -> List<Number> {
  claim every number: Number {
    result.has(number) == @has_doubtful_number(book.leaves, number)
  }

  doubtful = @numbers(book).filter(number => book.only_leaf(@cite(number)) is none)
  doubtful.sorted_by(number => number.rank())
}

pub spec fn Passage.awaits_a_person(self, leaves: [Numbers], number: Number) -> Bool {
  @has_doubtful_number(leaves, number) and not @settled.has(number)
}

pub spec fn Passage.is_flagged(self, leaves: [Numbers]) -> Bool {
  any number: Number { @awaits_a_person(leaves, number) }
}

pub fn Passage.unsettled_numbers(self, book: Concordance) -> List<Number> {
  claim every number: Number { result.has(number) == @awaits_a_person(book.leaves, number) }

  @doubtful_numbers(book).filter(number => not @settled.has(number))
}

// Each number is settled only as leaves that have it. Nothing is settled before the table has the
// passage's numbering.
pub spec fn Passage.has_sound_choices(self, leaves: [Numbers]) -> Bool {
  every number, chosen in @settled {
    counts_in(leaves, @numbering)
      and every position in chosen { @cite(number).fits(leaves, position) }
  }
}

pub spec fn Passage.is_settled_as_none(self, leaves: [Numbers], number: Number) -> Bool {
  @has_doubtful_number(leaves, number)
    and @settled.get(number) is some(chosen)
    and chosen.is_empty()
}

// No side vanishes unless a person says so. If a range has it and some leaf has its number, then
// that number is flagged or settled as none, or the side is asked for on a leaf that has it.
pub proof fn never_drops_a_side(passage: Passage, leaves: [Numbers], folio: Folio, position: Int) {
  require passage.has_sound_choices(leaves)
  require passage.cite(folio.number).fits(leaves, position)
  require any range in passage.ranges { range.covers(folio) }
  require not passage.is_settled_as_none(leaves, folio.number)
  claim passage.awaits_a_person(leaves, folio.number) or any side: Side {
    side.face == folio.face
      and passage.cite(folio.number).fits(leaves, side.position)
      and passage.requests(leaves, side)
  }

  if passage.cite(folio.number).fits_only(leaves, position) {
    prove passage.requests(leaves, Side { position, face: folio.face })
  } else if passage.settled.get(folio.number) is some(chosen) {
    prove passage.requests(leaves, Side { position: chosen[0], face: folio.face })
  }
}

// ## Whether it's complete

// A passage is empty if all of its numbers have been settled as no leaf.
pub type Status = complete | incomplete | flagged | empty
pub Status is Json

pub data Progress { status: Status, held: List<Side>, missing: List<Side>, unsettled: List<Number> }

pub fn Passage.progress(self, book: Concordance, all_held: Set<Side>) -> Progress {
  claim every side: Side {
    result.held.has(side) == (@requests(book.leaves, side) and all_held.has(side))
  }

  claim every side: Side {
    result.missing.has(side) == (@requests(book.leaves, side) and not all_held.has(side))
  }

  claim result.held.size == @sides(book).count(side => all_held.has(side))
  claim result.held.size + result.missing.size == @sides(book).size

  claim every side: Side {
    (result.held + result.missing).count(each => each == side) <= 1
  }

  claim every number: Number {
    result.unsettled.has(number) == @awaits_a_person(book.leaves, number)
  }

  claim (result.status == :flagged) == (result.unsettled.size > 0)
  claim (result.status == :complete)
    == (result.held.size > 0 and result.missing.size == 0 and result.unsettled.size == 0)
  claim (result.status == :incomplete) == (result.missing.size > 0 and result.unsettled.size == 0)
  claim (result.status == :empty)
    == (result.held.size == 0 and result.missing.size == 0 and result.unsettled.size == 0)

  // The historian is never told that there's nothing to get while a leaf has a number in the range,
  // unless a person has said that it's none of the leaves that have it.
  claim every position: Int, folio: Folio {
    if @has_sound_choices(book.leaves)
        and @cite(folio.number).fits(book.leaves, position)
        and @ranges.any(range => range.covers(folio))
        and not @is_settled_as_none(book.leaves, folio.number) {
      result.status != :empty
    }
  } by {
    never_drops_a_side(self, book.leaves, folio, position)
  }

  // The historian is never told to stop while a side in the range is lacking, unless a person has
  // said that it isn't on the leaf that was meant.
  claim every side: Side, number: Number {
    if result.status == :complete
        and @cite(number).fits(book.leaves, side.position)
        and @ranges.any(range => range.covers(Folio { number, face: side.face })) {
      all_held.has(side) or (@settled.get(number) is some(chosen) and not chosen.has(side.position))
    }
  }

  sides = @sides(book)
  held = sides.filter(side => all_held.has(side))
  missing = sides.filter(side => not all_held.has(side))
  unsettled = @unsettled_numbers(book)
  status = status_of(unsettled.size > 0, missing.size > 0, held.size > 0)
  Progress { status, held, missing, unsettled }
}

table status_of(has_unsettled: Bool, has_missing: Bool, has_held: Bool) -> Status {
  true  | _     | _     => :flagged
  false | true  | _     => :incomplete
  false | false | true  => :complete
  false | false | false => :empty
}
