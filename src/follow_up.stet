// What to ask the library for next, in its own numbering.
import ./concordance { Citation, Concordance, Numbering, Numbers, Side }
import ./folio { Folio }
import ./images { Image, held_sides, is_held }
import ./passages { Passage }

spec fn is_missing(leaves: [Numbers], passages: [Passage], images: [Image], side: Side) -> Bool {
  (any passage in passages { passage.requests(leaves, side) }) and not is_held(leaves, images, side)
}

fn missing_sides(book: Concordance, passages: [Passage], images: [Image]) -> List<Side> {
  claim every side: Side {
    result.has(side) == is_missing(book.leaves, passages, images, side)
  }

  claim every side: Side { result.count(each => each == side) <= 1 }

  held = held_sides(book, images)
  book.sides().filter(side => {
    not held.has(side) and passages.any(passage => passage.asks_for(book, side))
  })
}

// `folio` is the library's name for the side. It's none if the library hasn't numbered that leaf.
pub data Line { side: Side, folio: Folio? }

pub fn lines(
  book: Concordance,
  library: Numbering,
  passages: [Passage],
  images: [Image],
) -> List<Line> {
  // It has every missing side once, and no other side.
  claim every side: Side {
    result.count(line => line.side == side)
      == if is_missing(book.leaves, passages, images, side) { 1 } else { 0 }
  }

  // Each goes by the number that the library has for that leaf.
  claim every line in result {
    line.folio?.number == book.leaves[line.side.position - 1].get(library)
      and (line.folio?.face else line.side.face) == line.side.face
  }

  missing_sides(book, passages, images).map(side => {
    number = book.number_of(side.position, library)
    Line { side, folio: number.map(found => Folio { number: found, face: side.face }) }
  })
}

// Words that lead a photographer to this side alone, even if the library's number doesn't.
pub fn Line.wording(self, book: Concordance, library: Numbering) -> Text {
  position = @side.position
  counted = "the {ordinal(position)} leaf of the volume"
  folio = @folio
    else return "the {@side.face.name} of {unnumbered_leaf(book, library, position)} ({counted})"

  namesakes = book.candidates(Citation { numbering: library, number: folio.number })
  if namesakes.size == 1 { return "{folio}" }

  nth = ordinal(namesakes.count(other => other <= position))
  "{folio}, on the {nth} of the {namesakes.size} leaves numbered {folio.number} ({counted})"
}

fn unnumbered_leaf(book: Concordance, library: Numbering, position: Int) -> Text {
  for earlier in reverse 1..position {
    if book.number_of(earlier, library) is some(number) {
      return "the {ordinal(position - earlier)} unnumbered leaf after {number}"
    }
  }

  "an unnumbered leaf"
}

fn ordinal(n: Int) -> Text { "{n}{ordinal_ending(n / 10 % 10, n % 10)}" }

table ordinal_ending(tens: Int, units: Int) -> Str {
  1 | _ => "th"
  _ | 1 => "st"
  _ | 2 => "nd"
  _ | 3 => "rd"
  _ | _ => "th"
}

pub fn letter(shelfmark: Str, library: Numbering, wordings: [Text]) -> Text {
  var text = "Please photograph {wordings.size.with_noun("side", "sides")} of {shelfmark}."
  text.add(" The numbers are those of your own numbering ({library}).\n\n")
  for wording in wordings { text.add("- {wording}\n") }
  text
}
