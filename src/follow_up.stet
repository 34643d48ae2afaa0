// What to ask the library for next, in its own numbering.
import ./concordance { Citation, Concordance, Numbering, Numbers, Side }
import ./entries { Kind }
import ./fields { on_one_line }
import ./folio { Folio }
import ./images { Image, held_sides, is_held }
import ./passages { Passage }
import ./runs { Run }

pub spec fn is_missing(
  leaves: [Numbers],
  passages: [Passage],
  images: [Image],
  side: Side,
) -> Bool {
  (any passage in passages { passage.requests(leaves, side) }) and not is_held(leaves, images, side)
}

pub fn missing_sides(book: Concordance, passages: [Passage], images: [Image]) -> List<Side> {
  claim every side: Side {
    result.has(side) == is_missing(book.leaves, passages, images, side)
  }

  claim every side: Side { result.count(each => each == side) <= 1 }

  held = held_sides(book, images)
  book.sides().filter(side => {
    not held.has(side) and passages.any(passage => passage.asks_for(book, side))
  })
}

// `folio` is the library's name for the side. It's none if the library hasn't numbered that leaf.
pub data Line { side: Side, folio: Folio? }

pub spec fn Line.is_in(self, leaves: [Numbers], library: Numbering) -> Bool {
  1 <= @side.position <= leaves.size
    and @folio?.number == leaves[@side.position - 1].get(library)
    and (@folio?.face else @side.face) == @side.face
}

pub fn lines(book: Concordance, library: Numbering, missing: Set<Side>) -> List<Line> {
  // It has every missing side once, and no other side.
  claim every side: Side {
    result.count(line => line.side == side)
      == if missing.has(side) and 1 <= side.position <= book.leaves.size { 1 } else { 0 }
  }

  // Each goes by the number that the library has for that leaf.
  claim every line in result { line.is_in(book.leaves, library) }

  book.sides().filter(side => missing.has(side)).map(side => {
    number = book.number_of(side.position, library)
    Line { side, folio: number.map(found => Folio { number: found, face: side.face }) }
  })
}

spec fn spelling(folio: Folio) -> [u8] {
  signed_decimal(folio.number.whole) + folio.number.suffix.spelling.bytes + folio.face.letter.bytes
}

// Whether a photographer who has the volume would take these words to mean this side. They're
// either a bare number that the library has on no other leaf, or they count to the leaf.
pub spec fn leads_to(words: [u8], leaves: [Numbers], library: Numbering, side: Side) -> Bool {
  if not (1 <= side.position <= leaves.size) { return false }
  (name, rest) = words.cut('(')
  number = leaves[side.position - 1].get(library)
    else return name.starts_with("the {side.face.name} of ") and counts_to(rest, side.position)

  folio = spelling(Folio { number, face: side.face })
  if rest is none {
    return words == folio
      and Citation { numbering: library, number }.fits_only(leaves, side.position)
  }

  name.starts_with(folio + ",") and counts_to(rest, side.position)
}

spec fn counts_to(words: [u8]?, position: Int) -> Bool {
  words
    == "the "
      + signed_decimal(position)
      + ordinal_ending(position / 10 % 10, position % 10).bytes
      + " leaf of the volume)"
}

// So two different sides never get the same words.
pub proof fn leads_to_one_side(
  words: [u8],
  leaves: [Numbers],
  library: Numbering,
  a: Side,
  b: Side,
) {
  require leads_to(words, leaves, library, a), leads_to(words, leaves, library, b)
  claim a == b
}

// Words that lead a photographer to this side alone, even if the library's number doesn't.
pub fn Line.wording(self, book: Concordance, library: Numbering) -> Text {
  claim if @is_in(book.leaves, library) { leads_to(result, book.leaves, library, @side) }
  claim not result.has('\n')

  position = @side.position
  counted = "the {ordinal(position)} leaf of the volume"
  folio = @folio
    else return "the {@side.face.name} of {unnumbered_leaf(book, library, position)} ({counted})"

  namesakes = book.candidates(Citation { numbering: library, number: folio.number })
  if namesakes.size == 1 { return "{folio}" }

  nth = ordinal(namesakes.count(other => other <= position))
  "{folio}, on the {nth} of the {namesakes.size} leaves numbered {folio.number} ({counted})"
}

fn unnumbered_leaf(book: Concordance, library: Numbering, position: Int) -> Text {
  for earlier in reverse 1..position {
    if book.number_of(earlier, library) is some(number) {
      return "the {ordinal(position - earlier)} unnumbered leaf after {number}"
    }
  }

  "an unnumbered leaf"
}

fn ordinal(n: Int) -> Text { "{n}{ordinal_ending(n / 10 % 10, n % 10)}" }

table ordinal_ending(tens: Int, units: Int) -> Str {
  1 | _ => "th"
  _ | 1 => "st"
  _ | 2 => "nd"
  _ | 3 => "rd"
  _ | _ => "th"
}

// ## The letter

// A line has one side's wording or the two ends of a run, and then a remark unless it's new.
spec fn is_line_of(row: [u8], run: Run) -> Bool {
  if run.size == 1 { return says(row, run.first.wording.bytes, run.first.kind) }
  first = run.first.folio else return false
  last = run.last.folio else return false
  says(row, spelling(first) + "-" + spelling(last), run.first.kind)
}

spec fn says(row: [u8], words: [u8], kind: Kind) -> Bool {
  if kind == :new { row == "- " + words } else { row.starts_with("- " + words + ": ") }
}

// After its heading, a section has a line for each run of its kind, between two blank ones.
spec fn is_section(rows: [[u8]], kind: Kind, runs: [Run]) -> Bool {
  listed = runs.filter(run => run.first.kind == kind)
  if listed.is_empty() { return rows.is_empty() }
  rows.size == listed.size + 3
    and rows[0].starts_with(kind.opening)
    and rows[1].is_empty()
    and rows[rows.size - 1].is_empty()
    and every at, run in listed { is_line_of(rows[at + 2], run) }
}

spec fn section_size(kind: Kind, runs: [Run]) -> Int {
  listed = runs.filter(run => run.first.kind == kind)
  if listed.is_empty() { 0 } else { listed.size + 3 }
}

// The letter is those sections, in this order, and nothing else.
pub spec fn has_sections(letter: [u8], runs: [Run]) -> Bool {
  rows = letter.parts('\n')
  retakes = section_size(:new, runs)
  reminders = retakes + section_size(:retake, runs)
  reminders <= rows.size
    and is_section(rows[..retakes], :new, runs)
    and is_section(rows[retakes..reminders], :retake, runs)
    and is_section(rows[reminders..], :reminder, runs)
}

// There's none if there's nothing to ask for.
pub fn letter(shelfmark: Str, library: Numbering, runs: [Run], remarks: Map<Side, Text>) -> Text? {
  proved require every run in runs { not run.first.wording.has('\n') }
  claim (result is none) == runs.is_empty()
  claim if result is some(text) and not shelfmark.has('\n') { has_sections(text, runs) }

  if runs.is_empty() { return none }
  new = section(shelfmark, library, :new, runs, remarks)
  retakes = section(shelfmark, library, :retake, runs, remarks)
  reminders = section(shelfmark, library, :reminder, runs, remarks)
  joined(new + retakes + reminders)
}

spec fn as_bytes(rows: [Text]) -> [[u8]] { rows.map(row => row.bytes) }

fn joined(rows: [Text]) -> Text {
  claim if rows.size > 0 and every row in rows { not row.has('\n') } {
    result.bytes.parts('\n') == as_bytes(rows)
  }

  rows.join("\n")
}

fn section(
  shelfmark: Str,
  library: Numbering,
  kind: Kind,
  runs: [Run],
  remarks: Map<Side, Text>,
) -> List<Text> {
  proved require every run in runs { not run.first.wording.has('\n') }
  claim is_section(as_bytes(result), kind, runs)
  claim if not shelfmark.has('\n') {
    every row in result { not row.has('\n') }
  }

  listed = runs.filter(run => run.first.kind == kind)
  if listed.is_empty() { return [] }

  sides = listed.sum(run => run.size).with_noun("side", "sides")
  var heading = "{kind.opening}{sides} of {shelfmark}{kind.ending}"
  heading.add(" The numbers are those of your own numbering ({library}).")
  var rows: List<Text> = [heading, ""]
  for run in listed { rows.push(line_of(run, remarks)) }
  rows.push("")
  rows
}

fn line_of(run: Run, remarks: Map<Side, Text>) -> Text {
  claim is_line_of(result, run) and (run.first.wording.has('\n') or not result.has('\n'))

  if run.first.kind == :new { return "- {name_of(run)}" }
  "- {name_of(run)}: {on_one_line(remarks[run.first.side()])}"
}

fn name_of(run: Run) -> Text {
  if run.size == 1 { return run.first.wording }
  (some(first), some(last)) =
    (run.first.folio, run.last.folio) else panic("a run's sides have numbers")
  "{first}-{last}"
}
