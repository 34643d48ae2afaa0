// The follow-ups that the historian has sent. Each is one row, which is never changed.
import error
import json { AsText, Json }
import sql { Row }
import time { Date }
import server/db { Tx }
import server/row
import ./access { Historian, Reader }
import ./concordance { Numbering, Side }
import ./entries { Entry }
import ./fields { Added }
import ./folio { Number }
import ./tracing { Trail }

pub data Counts { new: Int, retake: Int, reminder: Int }
pub Counts is Json

fn Counts.of(sides: [Entry]) -> Counts {
  Counts {
    new: sides.count(side => side.kind == :new),
    retake: sides.count(side => side.kind == :retake),
    reminder: sides.count(side => side.kind == :reminder),
  }
}

// This leaves out the letter and the sides' wordings, which can take megabytes.
pub data Sent {
  id: Int,
  reference: Text,
  sent_on: Date,
  counts: Counts,
  trail: Trail,
  last_image_id: Int,  // An image with a higher id was entered afterward.
  sides: List<SentSide>,
}

// `side` is where it was bound at the time.
pub data SentSide { side: Side, sent_as: SentAs }

// A new side and a retake are both orders. A reminder has the `last_image_id` of the follow-up that
// it names, unless that has been removed.
pub type SentAs = order | reminder(last_image_id: Int) | reminder_of_removed

// ## From rows to follow-ups

// The column `trail`.
pub data SavedTrail {
  numbering: Numbering,
  numbers: List<Number?>,
  sides: List<Side>,
  last_image_id: Int,
}

SavedTrail is Json

data SentRow is Row {
  id: Int,
  reference: Text,
  sent_on: Date,
  counts: AsText<Counts>,
  trail: AsText<SavedTrail>,
  follow_up_ids: List<Int?>,  // for each side, the follow-up that it names if it's a reminder
}

// The ids are picked out of the saved sides, so every follow-up has them, however old it is.
const sent_columns: Sql = """
  id, reference, sent_on, counts, trail,
  array(select (side->>'follow_up_id')::bigint
    from jsonb_array_elements(follow_up.sides) with ordinality as listed (side, nth) order by nth)
  as follow_up_ids
  """

// Follow-ups' `last_image_id`s, by their ids. One that a reminder names and that isn't here counts
// as removed.
pub type LastImageIds = Map<Int, Int>

pub spec fn are_last_image_ids(last_image_ids: LastImageIds, follow_ups: Map<Int, Sent>) -> Bool {
  every id: Int { last_image_ids.get(id) == follow_ups.get(id)?.last_image_id }
}

spec fn SentAs.is_true_of(self, follow_up_id: Int?, last_image_ids: LastImageIds) -> Bool {
  match self {
    :order => follow_up_id is none
    :reminder(last) => follow_up_id is some(id) and last_image_ids.get(id) == last
    :reminder_of_removed => follow_up_id is some(id) and not last_image_ids.has(id)
  }
}

pub spec fn Sent.is_read_from(
  self,
  saved: SavedTrail,
  follow_up_ids: [Int?],
  last_image_ids: LastImageIds,
) -> Bool {
  @trail.numbering == saved.numbering
    and @trail.numbers == saved.numbers
    and @last_image_id == saved.last_image_id
    and @sides.size == saved.sides.size
    and every at, each in @sides {
      each.side == saved.sides[at]
        and follow_up_ids.get(at) is some(named)
        and each.sent_as.is_true_of(named, last_image_ids)
    }
}

// This is the only place that looks up the follow-up that a reminder names.
fn SentAs.of(follow_up_id: Int?, last_image_ids: LastImageIds) -> SentAs {
  named = follow_up_id else return :order
  :reminder(last_image_ids.get(named) else return :reminder_of_removed)
}

fn Sent.of(row: SentRow, last_image_ids: LastImageIds) -> Sent {
  claim result.is_read_from(row.trail.value, row.follow_up_ids, last_image_ids)

  saved = row.trail.value
  Sent {
    id: row.id,
    reference: row.reference,
    sent_on: row.sent_on,
    counts: row.counts.value,
    trail: Trail { numbering: saved.numbering, numbers: saved.numbers },
    last_image_id: saved.last_image_id,
    sides: List.filled_by(saved.sides.size, at => SentSide {
      side: saved.sides[at],
      sent_as: SentAs.of(row.follow_up_ids[at], last_image_ids),
    }),
  }
}

fn all_of(rows: Map<Int, SentRow>) -> Map<Int, Sent> {
  claim every id: Int { result.has(id) == rows.has(id) }

  // Each reminder goes by the one of these that it names, and is of a removed one if there's none.
  claim any last_image_ids: LastImageIds {
    are_last_image_ids(last_image_ids, result) and every id, row in rows {
      result.get(id) is some(sent)
        and sent.is_read_from(row.trail.value, row.follow_up_ids, last_image_ids)
    }
  }

  last_image_ids = Map.of(rows.keys(), id => (id, rows[id].trail.value.last_image_id))
  var follow_ups = Map<Int, Sent>()
  for id, row in rows {
    invariant every done: Int {
      follow_ups.has(done) == (rows.has(done) and not _rest.has(done))
    }

    invariant every done, sent in follow_ups {
      rows.get(done) is some(each)
        and sent.is_read_from(each.trail.value, each.follow_up_ids, last_image_ids)
    }

    follow_ups[id] = Sent.of(row, last_image_ids)
  }

  prove are_last_image_ids(last_image_ids, follow_ups)
  follow_ups
}

// ## Loading and saving

// They're by id, in the order that they were recorded.
pub fn load(reader: Reader, edit tx: Tx) -> Map<Int, Sent> {
  rows = tx.all<SentRow>("select {sent_columns} from {reader.follow_ups()} order by id")
  all_of(Map.of(rows, row => (row.id, row)))
}

pub data InFull { sent: Sent, letter: Text, entries: List<Entry> }

data FullRow is Row { sent: SentRow, letter: Text, sides: AsText<List<Entry>> }
data LastImageRow is Row { id: Int, last_image_id: Int }

pub fn load_one(reader: Reader, edit tx: Tx, id: Int) -> InFull {
  follow_ups = reader.follow_ups()
  full = error.found(
    tx.one<FullRow>("select {sent_columns}, letter, sides from {follow_ups} where id = {id}")
  )

  named_ids = Set.of(full.sent.follow_up_ids.filter_map(named => named)).keys()
  named = tx.all<LastImageRow>("""
    select id, (trail->>'last_image_id')::bigint as last_image_id from {follow_ups}
    where id = any({named_ids})
    """)

  sent = Sent.of(full.sent, Map.of(named, each => (each.id, each.last_image_id)))
  InFull { sent, letter: full.letter, entries: full.sides.value }
}

pub fn check_exists(reader: Reader, edit tx: Tx, id: Int) {
  if tx.one<Int>("select id from {reader.follow_ups()} where id = {id}") is none {
    fail error.not_found("This manuscript has no such follow-up.")
  }
}

pub data Unsaved {
  reference: Text,
  sent_on: Date,
  letter: Text,
  sides: List<Entry>,
  trail: SavedTrail,
}

pub fn save(historian: Historian, edit tx: Tx, new: Unsaved) -> Added {
  counts = Counts.of(new.sides)
  row.required(tx.execute_one<Added>("""
    insert into {historian.reader.follow_ups()} (reference, sent_on, letter, sides, counts, trail)
    values ({new.reference}, {new.sent_on}::date, {new.letter}, {AsText(new.sides)},
      {AsText(counts)}, {AsText(new.trail)})
    returning id
    """))
}

pub fn remove(historian: Historian, edit tx: Tx, id: Int) {
  tx.must_change("delete from {historian.reader.follow_ups()} where id = {id}")
}
