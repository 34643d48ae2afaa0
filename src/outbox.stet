// The follow-ups that the historian has sent. Each is one row, which is never changed.
import error
import json { AsText, Json }
import sql { Row }
import time { Date }
import server/db { Tx }
import server/row
import ./access { Historian, Reader }
import ./fields { Added }
import ./follow_up { Entry }
import ./references
import ./tracing { Trail }

pub data Counts { new: Int, retake: Int, reminder: Int }
pub Counts is Json

fn Counts.of(sides: [Entry]) -> Counts {
  Counts {
    new: sides.count(side => side.kind == :new),
    retake: sides.count(side => side.kind == :retake),
    reminder: sides.count(side => side.kind == :reminder),
  }
}

// This leaves out the letter and the sides' wordings, which can take megabytes.
pub data Sent is Row {
  id: Int,
  reference: Text,
  sent_on: Date,
  counts: AsText<Counts>,
  trail: AsText<Trail>,
}

// They're in the order that they were recorded.
pub fn load(reader: Reader, edit tx: Tx) -> List<Sent> {
  tx.all<Sent>(
    "select id, reference, sent_on, counts, trail from {reader.follow_ups()} order by id"
  )
}

pub data InFull is Row { sent: Sent, letter: Text, sides: AsText<List<Entry>> }

pub fn load_one(reader: Reader, edit tx: Tx, id: Int) -> InFull {
  error.found(tx.one<InFull>("select * from {reader.follow_ups()} where id = {id}"))
}

pub fn check_exists(reader: Reader, edit tx: Tx, id: Int) {
  if tx.one<Int>("select id from {reader.follow_ups()} where id = {id}") is none {
    fail error.not_found("This manuscript has no such follow-up.")
  }
}

pub fn has_reference(reader: Reader, edit tx: Tx, reference: Str) -> Bool {
  tx.one<Int>("select id from {references.same_as(reader.follow_ups(), reference)}") is not none
}

pub data Unsaved { reference: Text, sent_on: Date, letter: Text, sides: List<Entry>, trail: Trail }

pub fn save(historian: Historian, edit tx: Tx, new: Unsaved) -> Added {
  counts = Counts.of(new.sides)
  row.required(tx.execute_one<Added>("""
    insert into {historian.reader.follow_ups()} (reference, sent_on, letter, sides, counts, trail)
    values ({new.reference}, {new.sent_on}::date, {new.letter}, {AsText(new.sides)},
      {AsText(counts)}, {AsText(new.trail)})
    returning id
    """))
}

pub fn remove(historian: Historian, edit tx: Tx, id: Int) {
  tx.must_change("delete from {historian.reader.follow_ups()} where id = {id}")
}
