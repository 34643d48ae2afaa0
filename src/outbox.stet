// The follow-ups that the historian has sent. Each is one row, which is never changed.
import error
import json { AsText, Json }
import sql { Row }
import time { Date }
import server/db { Tx }
import server/row
import ./access { Historian, Reader }
import ./entries { Entry }
import ./fields { Added }
import ./references { Reference }
import ./tracing { Trail }

pub data Counts { new: Int, retake: Int, reminder: Int }
pub Counts is Json

fn Counts.of(sides: [Entry]) -> Counts {
  Counts {
    new: sides.count(side => side.kind == :new),
    retake: sides.count(side => side.kind == :retake),
    reminder: sides.count(side => side.kind == :reminder),
  }
}

// This leaves out the letter and the sides' wordings, which can take megabytes.
pub data Sent is Row {
  id: Int,
  reference: Text,
  sent_on: Date,
  counts: AsText<Counts>,
  trail: AsText<Trail>,
  follow_up_ids: List<Int?>,  // for each side, the follow-up that it names if it's a reminder
}

// The ids are picked out of the saved sides, so every follow-up has them, however old it is.
const sent_columns: Sql = """
  id, reference, sent_on, counts, trail,
  array(select (side->>'follow_up_id')::bigint
    from jsonb_array_elements(follow_up.sides) with ordinality as listed (side, nth) order by nth)
  as follow_up_ids
  """

// They're by id, in the order that they were recorded.
pub fn load(reader: Reader, edit tx: Tx) -> Map<Int, Sent> {
  by_id(tx.all<Sent>("select {sent_columns} from {reader.follow_ups()} order by id"))
}

// Those that its reminders name, unless they've been removed.
pub fn load_named_by(reader: Reader, edit tx: Tx, sent: Sent) -> Map<Int, Sent> {
  ids = Set.of(sent.follow_up_ids.filter_map(id => id)).keys()
  by_id(tx.all<Sent>("select {sent_columns} from {reader.follow_ups()} where id = any({ids})"))
}

fn by_id(rows: [Sent]) -> Map<Int, Sent> { Map.of(rows, each => (each.id, each)) }

pub data InFull is Row { sent: Sent, letter: Text, sides: AsText<List<Entry>> }

pub fn load_one(reader: Reader, edit tx: Tx, id: Int) -> InFull {
  error.found(
    tx.one<InFull>(
      "select {sent_columns}, letter, sides from {reader.follow_ups()} where id = {id}"
    )
  )
}

pub fn check_exists(reader: Reader, edit tx: Tx, id: Int) {
  if tx.one<Int>("select id from {reader.follow_ups()} where id = {id}") is none {
    fail error.not_found("This manuscript has no such follow-up.")
  }
}

pub fn has_reference(reader: Reader, edit tx: Tx, reference: Reference) -> Bool {
  same = references.same_as(reader.follow_ups(), reference)
  tx.one<Int>("select id from {same} limit 1") is not none
}

pub data Unsaved { reference: Text, sent_on: Date, letter: Text, sides: List<Entry>, trail: Trail }

pub fn save(historian: Historian, edit tx: Tx, new: Unsaved) -> Added {
  counts = Counts.of(new.sides)
  row.required(tx.execute_one<Added>("""
    insert into {historian.reader.follow_ups()} (reference, sent_on, letter, sides, counts, trail)
    values ({new.reference}, {new.sent_on}::date, {new.letter}, {AsText(new.sides)},
      {AsText(counts)}, {AsText(new.trail)})
    returning id
    """))
}

pub fn remove(historian: Historian, edit tx: Tx, id: Int) {
  tx.must_change("delete from {historian.reader.follow_ups()} where id = {id}")
}
