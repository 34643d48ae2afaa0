// How a letter names one side, in the library's own numbering.
import ./concordance { Citation, Concordance, Numbering, Numbers, Side }
import ./folio { Folio }

pub spec fn spelling(folio: Folio) -> [u8] {
  signed_decimal(folio.number.whole) + folio.number.suffix.spelling.bytes + folio.face.letter.bytes
}

// Whether a photographer who has the volume would take these words to mean this side. They're
// either a bare number that the library has on no other leaf, or they count to the leaf.
pub spec fn leads_to(words: [u8], leaves: [Numbers], library: Numbering, side: Side) -> Bool {
  if not (1 <= side.position <= leaves.size) { return false }
  (name, rest) = words.cut('(')
  number = leaves[side.position - 1].get(library)
    else return name.starts_with("the {side.face.name} of ") and counts_to(rest, side.position)

  folio = spelling(Folio { number, face: side.face })
  if rest is none {
    return words == folio
      and Citation { numbering: library, number }.fits_only(leaves, side.position)
  }

  name.starts_with(folio + ",") and counts_to(rest, side.position)
}

spec fn counts_to(words: [u8]?, position: Int) -> Bool {
  words
    == "the "
      + signed_decimal(position)
      + ordinal_ending(position / 10 % 10, position % 10).bytes
      + " leaf of the volume)"
}

// So two different sides never get the same words.
pub proof fn leads_to_one_side(
  words: [u8],
  leaves: [Numbers],
  library: Numbering,
  a: Side,
  b: Side,
) {
  require leads_to(words, leaves, library, a), leads_to(words, leaves, library, b)
  claim a == b
}

// Words that lead a photographer to this side alone, even if the library's number doesn't.
pub fn wording_of(book: Concordance, library: Numbering, side: Side) -> Text {
  claim if 1 <= side.position <= book.leaves.size { leads_to(result, book.leaves, library, side) }
  claim not result.has('\n')

  position = side.position
  counted = "the {ordinal(position)} leaf of the volume"
  folio = book.folio_of(side, library)
    else return "the {side.face.name} of {unnumbered_leaf(book, library, position)} ({counted})"

  namesakes = book.candidates(Citation { numbering: library, number: folio.number })
  if namesakes.size == 1 { return "{folio}" }

  nth = ordinal(namesakes.count(other => other <= position))
  "{folio}, on the {nth} of the {namesakes.size} leaves numbered {folio.number} ({counted})"
}

fn unnumbered_leaf(book: Concordance, library: Numbering, position: Int) -> Text {
  for earlier in reverse 1..position {
    if book.number_of(earlier, library) is some(number) {
      return "the {ordinal(position - earlier)} unnumbered leaf after {number}"
    }
  }

  "an unnumbered leaf"
}

fn ordinal(n: Int) -> Text { "{n}{ordinal_ending(n / 10 % 10, n % 10)}" }

table ordinal_ending(tens: Int, units: Int) -> Str {
  1 | _ => "th"
  _ | 1 => "st"
  _ | 2 => "nd"
  _ | 3 => "rd"
  _ | _ => "th"
}
