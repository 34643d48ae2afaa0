// What to ask the library for next, in its own numbering.
import json { Json }
import ./concordance { Citation, Concordance, Numbering, Numbers, Side }
import ./fields { on_one_line }
import ./folio { Face, Folio }
import ./images { Image, held_sides, is_held }
import ./passages { Passage }

pub spec fn is_missing(
  leaves: [Numbers],
  passages: [Passage],
  images: [Image],
  side: Side,
) -> Bool {
  (any passage in passages { passage.requests(leaves, side) }) and not is_held(leaves, images, side)
}

pub fn missing_sides(book: Concordance, passages: [Passage], images: [Image]) -> List<Side> {
  claim every side: Side {
    result.has(side) == is_missing(book.leaves, passages, images, side)
  }

  claim every side: Side { result.count(each => each == side) <= 1 }

  held = held_sides(book, images)
  book.sides().filter(side => {
    not held.has(side) and passages.any(passage => passage.asks_for(book, side))
  })
}

// `folio` is the library's name for the side. It's none if the library hasn't numbered that leaf.
pub data Line { side: Side, folio: Folio? }

pub spec fn Line.is_in(self, leaves: [Numbers], library: Numbering) -> Bool {
  1 <= @side.position <= leaves.size
    and @folio?.number == leaves[@side.position - 1].get(library)
    and (@folio?.face else @side.face) == @side.face
}

pub fn lines(
  book: Concordance,
  library: Numbering,
  passages: [Passage],
  images: [Image],
) -> List<Line> {
  // It has every missing side once, and no other side.
  claim every side: Side {
    result.count(line => line.side == side)
      == if is_missing(book.leaves, passages, images, side) { 1 } else { 0 }
  }

  // Each goes by the number that the library has for that leaf.
  claim every line in result { line.is_in(book.leaves, library) }

  missing_sides(book, passages, images).map(side => {
    number = book.number_of(side.position, library)
    Line { side, folio: number.map(found => Folio { number: found, face: side.face }) }
  })
}

spec fn spelling(folio: Folio) -> [u8] {
  signed_decimal(folio.number.whole) + folio.number.suffix.spelling.bytes + folio.face.letter.bytes
}

// Whether a photographer who has the volume would take these words to mean this side. They're
// either a bare number that the library has on no other leaf, or they count to the leaf.
pub spec fn leads_to(words: [u8], leaves: [Numbers], library: Numbering, side: Side) -> Bool {
  if not (1 <= side.position <= leaves.size) { return false }
  (name, rest) = words.cut('(')
  number = leaves[side.position - 1].get(library)
    else return name.starts_with("the {side.face.name} of ") and counts_to(rest, side.position)

  folio = spelling(Folio { number, face: side.face })
  if rest is none {
    return words == folio
      and Citation { numbering: library, number }.fits_only(leaves, side.position)
  }

  name.starts_with(folio + ",") and counts_to(rest, side.position)
}

spec fn counts_to(words: [u8]?, position: Int) -> Bool {
  words
    == "the "
      + signed_decimal(position)
      + ordinal_ending(position / 10 % 10, position % 10).bytes
      + " leaf of the volume)"
}

// So two different sides never get the same words.
pub proof fn leads_to_one_side(
  words: [u8],
  leaves: [Numbers],
  library: Numbering,
  a: Side,
  b: Side,
) {
  require leads_to(words, leaves, library, a), leads_to(words, leaves, library, b)
  claim a == b
}

// Words that lead a photographer to this side alone, even if the library's number doesn't.
pub fn Line.wording(self, book: Concordance, library: Numbering) -> Text {
  claim if @is_in(book.leaves, library) { leads_to(result, book.leaves, library, @side) }
  claim not result.has('\n')

  position = @side.position
  counted = "the {ordinal(position)} leaf of the volume"
  folio = @folio
    else return "the {@side.face.name} of {unnumbered_leaf(book, library, position)} ({counted})"

  namesakes = book.candidates(Citation { numbering: library, number: folio.number })
  if namesakes.size == 1 { return "{folio}" }

  nth = ordinal(namesakes.count(other => other <= position))
  "{folio}, on the {nth} of the {namesakes.size} leaves numbered {folio.number} ({counted})"
}

fn unnumbered_leaf(book: Concordance, library: Numbering, position: Int) -> Text {
  for earlier in reverse 1..position {
    if book.number_of(earlier, library) is some(number) {
      return "the {ordinal(position - earlier)} unnumbered leaf after {number}"
    }
  }

  "an unnumbered leaf"
}

fn ordinal(n: Int) -> Text { "{n}{ordinal_ending(n / 10 % 10, n % 10)}" }

table ordinal_ending(tens: Int, units: Int) -> Str {
  1 | _ => "th"
  _ | 1 => "st"
  _ | 2 => "nd"
  _ | 3 => "rd"
  _ | _ => "th"
}

// ## The letter

// Each kind of side has a section, whose heading has these words around "2 sides of MS. 214".
pub table Kind | opening: Str             | ending: Str {
  new          | "Please photograph "     | "."
  retake       | "Please retake "         | ", as the images that we have can't be read."
  reminder     | "This is a reminder of " | ". These are already on order, and aren't being ordered again."
}

pub Kind is Json

// One side of a follow-up.
pub data Entry {
  position: Int,
  face: Face,
  folio: Folio?,
  wording: Text,
  kind: Kind,
  follow_up_id: Int?,  // for a reminder, the first follow-up that awaits it
}

pub Entry is Json

pub fn Entry.side(self) -> Side { Side { position: @position, face: @face } }

// A side's line is its wording, and then a remark unless it's new.
spec fn is_line_of(row: [u8], entry: Entry) -> Bool {
  bare = "- " + entry.wording.bytes
  if entry.kind == :new { row == bare } else { row.starts_with(bare + ": ") }
}

// After its heading, a section has a line for each entry of its kind, between two blank ones.
spec fn is_section(rows: [[u8]], kind: Kind, entries: [Entry]) -> Bool {
  listed = entries.filter(entry => entry.kind == kind)
  if listed.is_empty() { return rows.is_empty() }
  rows.size == listed.size + 3
    and rows[0].starts_with(kind.opening)
    and rows[1].is_empty()
    and rows[rows.size - 1].is_empty()
    and every at, entry in listed { is_line_of(rows[at + 2], entry) }
}

spec fn section_size(kind: Kind, entries: [Entry]) -> Int {
  listed = entries.filter(entry => entry.kind == kind)
  if listed.is_empty() { 0 } else { listed.size + 3 }
}

// The letter is those sections, in this order, and nothing else.
pub spec fn has_sections(letter: [u8], entries: [Entry]) -> Bool {
  rows = letter.parts('\n')
  retakes = section_size(:new, entries)
  reminders = retakes + section_size(:retake, entries)
  reminders <= rows.size
    and is_section(rows[..retakes], :new, entries)
    and is_section(rows[retakes..reminders], :retake, entries)
    and is_section(rows[reminders..], :reminder, entries)
}

// There's none if there's nothing to ask for.
pub fn letter(
  shelfmark: Str,
  library: Numbering,
  entries: [Entry],
  remarks: Map<Side, Text>,
) -> Text? {
  proved require every entry in entries { not entry.wording.has('\n') }
  claim (result is none) == entries.is_empty()
  claim if result is some(text) and not shelfmark.has('\n') { has_sections(text, entries) }

  if entries.is_empty() { return none }
  new = section(shelfmark, library, :new, entries, remarks)
  retakes = section(shelfmark, library, :retake, entries, remarks)
  reminders = section(shelfmark, library, :reminder, entries, remarks)
  joined(new + retakes + reminders)
}

spec fn as_bytes(rows: [Text]) -> [[u8]] { rows.map(row => row.bytes) }

fn joined(rows: [Text]) -> Text {
  claim if rows.size > 0 and every row in rows { not row.has('\n') } {
    result.bytes.parts('\n') == as_bytes(rows)
  }

  rows.join("\n")
}

fn section(
  shelfmark: Str,
  library: Numbering,
  kind: Kind,
  entries: [Entry],
  remarks: Map<Side, Text>,
) -> List<Text> {
  proved require every entry in entries { not entry.wording.has('\n') }
  claim is_section(as_bytes(result), kind, entries)
  claim if not shelfmark.has('\n') {
    every row in result { not row.has('\n') }
  }

  listed = entries.filter(entry => entry.kind == kind)
  if listed.is_empty() { return [] }

  var heading = "{kind.opening}{listed.size.with_noun("side", "sides")} of {shelfmark}{kind.ending}"
  heading.add(" The numbers are those of your own numbering ({library}).")
  var rows: List<Text> = [heading, ""]
  for entry in listed { rows.push(entry.line(remarks)) }
  rows.push("")
  rows
}

fn Entry.line(self, remarks: Map<Side, Text>) -> Text {
  claim is_line_of(result, self) and (@wording.has('\n') or not result.has('\n'))

  if @kind == :new { return "- {@wording}" }
  "- {@wording}: {on_one_line(remarks[@side()])}"
}
