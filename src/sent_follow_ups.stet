// Recording a draft as sent, and reading it back with what has become of its sides.
import error
import format { Flat }
import json { Json }
import time { Date }
import server/db { Tx }
import server/http { Created }
import server/verbs { Verbs }
import ./access { Historian, Reader }
import ./bills
import ./concordance { Numbering }
import ./dossier { Dossier }
import ./drafts { History, draft_follow_up }
import ./entries { Entry }
import ./fields { Added, Items }
import ./loader
import ./outbox { Counts, InFull, LastImageIds, SavedTrail, Sent, Unsaved, are_last_image_ids }
import ./references { Reference }
import ./standing { Standing }
import ./states { State, awaits, has_state, states }
import ./tracing

const max_follow_ups = 50  // for each manuscript

pub fn add_routes(edit router: http.Router<Text>) {
  router.with(loader.limits, slow => {
    slow.read("GET /manuscripts/:manuscript/follow-ups", list_follow_ups)
    slow.read("GET /manuscripts/:manuscript/follow-ups/:id", show_follow_up)
    slow.change("POST /manuscripts/:manuscript/follow-ups", record_follow_up)
  })

  router.change("DELETE /manuscripts/:manuscript/follow-ups/:id", remove_follow_up)
}

data NewFollowUp is Json { reference: Reference, sent_on: Date, basis: Text }

// The draft is made again in the transaction that saves it, so nothing can come in between.
fn record_follow_up(historian: Historian, edit tx: Tx, new: NewFollowUp) -> Created<Added> {
  reader = historian.reader
  references.check_is_new(
    edit tx,
    reader.follow_ups(),
    new.reference,
    "That follow-up has been recorded already.",
  )

  history = History.load(reader, edit tx)
  unsaved = check_draft(loader.load(reader, edit tx), history, new)
  if history.follow_ups.size >= max_follow_ups {
    fail error.conflict("A manuscript has at most {max_follow_ups} follow-ups.", code: "too_many")
  }

  Created(outbox.save(historian, edit tx, unsaved))
}

fn check_draft(known: Dossier, history: History, new: NewFollowUp) -> Unsaved {
  // What's saved has the basis of the draft that the historian read.
  claim if succeeds { drafts.basis_of(result.sides, result.letter) == new.basis }
  claim if succeeds {
    result.trail.sides == result.sides.map(entry => entry.side())
  }

  // Each of its sides is then awaited, so the next draft can't order any of them again.
  claim every sent: Sent, last_image_ids: LastImageIds {
    if succeeds
        and are_last_image_ids(last_image_ids, history.follow_ups)
        and sent.is_read_from(
          result.trail,
          result.sides.map(entry => entry.follow_up_id),
          last_image_ids,
        ) {
      every entry in result.sides { awaits(known, sent, entry.side()) }
    }
  }

  draft = draft_follow_up(known, history)
  if draft.basis != new.basis {
    fail error.conflict("The draft has changed, so read it again.", code: "draft_changed")
  }

  letter = draft.letter
    else fail error.conflict("The draft has no sides to ask for.", code: "nothing_missing")

  trail = SavedTrail {
    numbering: draft.numbering,
    numbers: tracing.numbers_of(known.book, draft.numbering),
    sides: draft.sides.map(entry => entry.side()),
    last_image_id: known.delivered.keys().max() else 0,
  }

  Unsaved { reference: new.reference, sent_on: new.sent_on, letter, sides: draft.sides, trail }
}

fn remove_follow_up(historian: Historian, edit tx: Tx, id: Int) {
  if bills.any_names(historian, edit tx, id) {
    fail error.conflict(
      "A bill names that follow-up, and has to be removed first.",
      code: "has_bills",
    )
  }

  outbox.remove(historian, edit tx, id)
}

data Summary is Json { id: Int, reference: Text, sent_on: Date, counts: Counts, awaited: Int }

fn summarize(sent: Sent, present: [State]) -> Summary {
  Summary {
    id: sent.id,
    reference: sent.reference,
    sent_on: sent.sent_on,
    counts: sent.counts,
    awaited: present.count(state => state == :awaited),
  }
}

fn list_follow_ups(reader: Reader, request: http.Request) -> Items<Summary> {
  loader.report_with(
    reader,
    request,
    tx => outbox.load(reader, edit tx),
    (known, follow_ups) => {
      standing = Standing.of(known)
      Items { items: follow_ups.map((_, sent) => summarize(sent, states(known, standing, sent))) }
    },
  )
}

data SideView { entry: Flat<Entry>, state: State }

data FollowUpView is Json {
  summary: Flat<Summary>,
  numbering: Numbering,
  letter: Text,
  sides: List<SideView>,
}

fn show_follow_up(reader: Reader, request: http.Request, id: Int) -> FollowUpView {
  loader.report_with(reader, request, tx => outbox.load_one(reader, edit tx, id), view_of)
}

fn view_of(known: Dossier, full: InFull) -> FollowUpView {
  // Whatever the dossier has now, the letter and the sides are those that were saved.
  claim result.letter == full.letter
  claim result.sides.map(side => side.entry.value) == full.entries
  claim every at, side in result.sides {
    full.sent.sides.get(at) is some(asked) and has_state(known, full.sent, asked, side.state)
  }

  present = states(known, Standing.of(known), full.sent)
  FollowUpView {
    summary: Flat(summarize(full.sent, present)),
    numbering: full.sent.trail.numbering,
    letter: full.letter,
    sides: List.filled_by(full.entries.size, at => SideView {
      entry: Flat(full.entries[at]),
      state: present[at],
    }),
  }
}
