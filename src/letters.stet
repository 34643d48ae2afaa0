// The letter of a follow-up, which has a section for each kind of side and a line for each run.
import ./concordance { Numbering, Side }
import ./entries { Kind }
import ./fields { on_one_line }
import ./runs { Run }
import ./wordings { spelling }

// A section's heading has these words before and after "2 sides of MS. 214".
table opening(kind: Kind) -> Str {
  :new      => "Please photograph "
  :retake   => "Please retake "
  :reminder => "This is a reminder of "
}

table ending(kind: Kind) -> Str {
  :new      => "."
  :retake   => ", as the images that we have can't be read."
  :reminder => ". These are already on order, and aren't being ordered again."
}

// A line has one side's wording or the two ends of a run, and then a remark unless it's new.
spec fn is_line_of(row: [u8], run: Run) -> Bool {
  if run.size == 1 { return says(row, run.first.wording.bytes, run.first.kind) }
  first = run.first.folio else return false
  last = run.last.folio else return false
  says(row, spelling(first) + "-" + spelling(last), run.first.kind)
}

spec fn says(row: [u8], words: [u8], kind: Kind) -> Bool {
  if kind == :new { row == "- " + words } else { row.starts_with("- " + words + ": ") }
}

// After its heading, a section has a line for each run of its kind, between two blank ones.
spec fn is_section(rows: [[u8]], kind: Kind, runs: [Run]) -> Bool {
  listed = runs.filter(run => run.first.kind == kind)
  if listed.is_empty() { return rows.is_empty() }
  rows.size == listed.size + 3
    and rows[0].starts_with(opening(kind))
    and rows[1].is_empty()
    and rows[rows.size - 1].is_empty()
    and every at, run in listed { is_line_of(rows[at + 2], run) }
}

spec fn section_size(kind: Kind, runs: [Run]) -> Int {
  listed = runs.filter(run => run.first.kind == kind)
  if listed.is_empty() { 0 } else { listed.size + 3 }
}

// The letter is those sections, in this order, and nothing else.
pub spec fn has_sections(letter: [u8], runs: [Run]) -> Bool {
  rows = letter.parts('\n')
  retakes = section_size(:new, runs)
  reminders = retakes + section_size(:retake, runs)
  reminders <= rows.size
    and is_section(rows[..retakes], :new, runs)
    and is_section(rows[retakes..reminders], :retake, runs)
    and is_section(rows[reminders..], :reminder, runs)
}

// There's none if there's nothing to ask for.
pub fn write(shelfmark: Str, library: Numbering, runs: [Run], remarks: Map<Side, Text>) -> Text? {
  proved require every run in runs { not run.first.wording.has('\n') }
  claim (result is none) == runs.is_empty()
  claim if result is some(text) and not shelfmark.has('\n') { has_sections(text, runs) }

  if runs.is_empty() { return none }
  new = section(shelfmark, library, :new, runs, remarks)
  retakes = section(shelfmark, library, :retake, runs, remarks)
  reminders = section(shelfmark, library, :reminder, runs, remarks)
  joined(new + retakes + reminders)
}

spec fn as_bytes(rows: [Text]) -> [[u8]] { rows.map(row => row.bytes) }

fn joined(rows: [Text]) -> Text {
  claim if rows.size > 0 and every row in rows { not row.has('\n') } {
    result.bytes.parts('\n') == as_bytes(rows)
  }

  rows.join("\n")
}

fn section(
  shelfmark: Str,
  library: Numbering,
  kind: Kind,
  runs: [Run],
  remarks: Map<Side, Text>,
) -> List<Text> {
  proved require every run in runs { not run.first.wording.has('\n') }
  claim is_section(as_bytes(result), kind, runs)
  claim if not shelfmark.has('\n') {
    every row in result { not row.has('\n') }
  }

  listed = runs.filter(run => run.first.kind == kind)
  if listed.is_empty() { return [] }

  sides = listed.sum(run => run.size).with_noun("side", "sides")
  var heading = "{opening(kind)}{sides} of {shelfmark}{ending(kind)}"
  heading.add(" The numbers are those of your own numbering ({library}).")
  var rows: List<Text> = [heading, ""]
  for run in listed { rows.push(line_of(run, remarks)) }
  rows.push("")
  rows
}

fn line_of(run: Run, remarks: Map<Side, Text>) -> Text {
  claim is_line_of(result, run) and (run.first.wording.has('\n') or not result.has('\n'))

  if run.first.kind == :new { return "- {name_of(run)}" }
  "- {name_of(run)}: {on_one_line(remarks[run.first.side()])}"
}

fn name_of(run: Run) -> Text {
  if run.size == 1 { return run.first.wording }
  (some(first), some(last)) =
    (run.first.folio, run.last.folio) else panic("a run's sides have numbers")
  "{first}-{last}"
}
