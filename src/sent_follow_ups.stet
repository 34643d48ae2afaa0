// Recording a draft as sent, and reading it back.
import error
import format { Flat }
import json { Json }
import time { Date }
import server/db { Tx }
import server/http { Created }
import server/verbs { Verbs }
import ./access { Historian, Reader }
import ./concordance { Numbering }
import ./dossier { Dossier }
import ./drafts { History, draft_follow_up }
import ./fields { Added, Items, Name }
import ./follow_up { Entry }
import ./outbox { Counts, Sent, Unsaved }
import ./tracing { Trail }

const max_follow_ups = 50  // for each manuscript

pub fn add_routes(edit router: http.Router<Text>) {
  router.with(dossier.limits, slow => {
    slow.query("GET /manuscripts/:manuscript/follow-ups", list_follow_ups)
    slow.query("GET /manuscripts/:manuscript/follow-ups/:id", show_follow_up)
    slow.change("POST /manuscripts/:manuscript/follow-ups", record_follow_up)
  })

  router.change("DELETE /manuscripts/:manuscript/follow-ups/:id", remove_follow_up)
}

data NewFollowUp is Json { reference: Name, sent_on: Date, basis: Text }

// The draft is made again in the transaction that saves it, so nothing can come in between.
fn record_follow_up(historian: Historian, edit tx: Tx, new: NewFollowUp) -> Created<Added> {
  reader = historian.reader
  if outbox.has_reference(reader, edit tx, new.reference) {
    fail error.conflict("That follow-up has been recorded already.", code: "reference_taken")
  }

  history = History.load(reader, edit tx)
  unsaved = check_draft(Dossier.load(reader, edit tx), history, new)
  if outbox.load(reader, edit tx).size >= max_follow_ups {
    fail error.conflict("A manuscript has at most {max_follow_ups} follow-ups.", code: "too_many")
  }

  Created(outbox.save(historian, edit tx, unsaved))
}

fn check_draft(known: Dossier, history: History, new: NewFollowUp) -> Unsaved {
  // What's saved has the basis of the draft that the historian read.
  claim if succeeds { drafts.basis_of(result.sides, result.letter) == new.basis }

  draft = draft_follow_up(known, history)
  if draft.basis != new.basis {
    fail error.conflict("The draft has changed, so read it again.", code: "draft_changed")
  }

  letter = draft.letter
    else fail error.conflict("The draft has no sides to ask for.", code: "nothing_missing")

  trail = Trail {
    numbering: draft.numbering,
    numbers: tracing.numbers_of(known.book, draft.numbering),
    sides: draft.sides.map(entry => entry.side()),
  }

  Unsaved { reference: new.reference, sent_on: new.sent_on, letter, sides: draft.sides, trail }
}

fn remove_follow_up(historian: Historian, edit tx: Tx, id: Int) {
  outbox.remove(historian, edit tx, id)
}

data Summary is Json { id: Int, reference: Text, sent_on: Date, counts: Counts }

fn summarize(sent: Sent) -> Summary {
  Summary {
    id: sent.id,
    reference: sent.reference,
    sent_on: sent.sent_on,
    counts: sent.counts.value,
  }
}

fn list_follow_ups(reader: Reader, edit tx: Tx) -> Items<Summary> {
  Items { items: outbox.load(reader, edit tx).map(sent => summarize(sent)) }
}

data FollowUpView is Json {
  summary: Flat<Summary>,
  numbering: Numbering,
  letter: Text,
  sides: List<Entry>,
}

fn show_follow_up(reader: Reader, edit tx: Tx, id: Int) -> FollowUpView {
  full = outbox.load_one(reader, edit tx, id)
  FollowUpView {
    summary: Flat(summarize(full.sent)),
    numbering: full.sent.trail.value.numbering,
    letter: full.letter,
    sides: full.sides.value,
  }
}
