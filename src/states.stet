// What has become of each side that a follow-up asked for. It's worked out afresh each time.
import json { Json }
import ./concordance { Side }
import ./dossier { Dossier }
import ./outbox { Sent, SentSide }
import ./standing { Standing }

pub type State = untraced | received | unwanted | unreadable | unordered | awaited
pub State is Json

// Whether the image was entered after the follow-up, or after the one that the side reminds of.
// That one is the earlier, so a reminder goes by it.
spec fn is_answer(sent: Sent, asked: SentSide, image_id: Int) -> Bool {
  image_id > sent.last_image_id or (asked.sent_as is :reminder(last) and image_id > last)
}

// The state of a side that was sent, and has been traced to `side`.
spec fn true_state(known: Dossier, sent: Sent, asked: SentSide, side: Side) -> State {
  if known.holds(side) { return :received }
  if not known.wants(side) { return :unwanted }
  has_come = any id, each in known.delivered {
    is_answer(sent, asked, id) and each.image.shows(known.book.leaves, side)
  }

  if has_come { return :unreadable }
  if asked.sent_as is :reminder_of_removed { return :unordered }
  :awaited
}

pub spec fn has_state(known: Dossier, sent: Sent, asked: SentSide, state: State) -> Bool {
  if state == :untraced {
    return every side: Side { not sent.trail.finds(known.book.leaves, asked.side, side) }
  }

  any side: Side {
    sent.trail.finds(known.book.leaves, asked.side, side)
      and state == true_state(known, sent, asked, side)
  }
}

// The id of the last image that had been entered when the wait for this side began.
fn waits_since(sent: Sent, asked: SentSide) -> Int {
  claim every image_id: Int { (image_id > result) == is_answer(sent, asked, image_id) }

  match asked.sent_as {
    :order | :reminder_of_removed => sent.last_image_id
    :reminder(last) => min(sent.last_image_id, last)
  }
}

fn state_of(standing: Standing, sent: Sent, asked: SentSide, side: Side) -> State {
  if standing.held.has(side) { return :received }
  if not standing.missing.has(side) { return :unwanted }
  if standing.last_unreadable.get(side) is some(id) and id > waits_since(sent, asked) {
    return :unreadable
  }

  if asked.sent_as is :reminder_of_removed { :unordered } else { :awaited }
}

fn trace(known: Dossier, sent: Sent) -> List<Side?> {
  sent.trail.trace(known.book, sent.sides.map(asked => asked.side))
}

// They're in the order that the sides were sent.
pub fn states(known: Dossier, standing: Standing, sent: Sent) -> List<State> {
  proved require standing.is_true_of(known)
  claim result.size == sent.sides.size
  claim every at, state in result { has_state(known, sent, sent.sides[at], state) }

  traced = trace(known, sent)
  List.filled_by(traced.size, at => {
    state_of(standing, sent, sent.sides[at], traced[at] else return :untraced)
  })
}

// ## Which follow-up awaits a side

// Whether the follow-up is waiting for the side that's now here.
pub spec fn awaits(known: Dossier, sent: Sent, side: Side) -> Bool {
  any asked in sent.sides {
    sent.trail.finds(known.book.leaves, asked.side, side)
      and true_state(known, sent, asked, side) == :awaited
  }
}

// Whether some follow-up ordered the side that's now here, or reminded the library of one that
// hasn't been removed.
pub spec fn is_on_order(known: Dossier, follow_ups: Map<Int, Sent>, side: Side) -> Bool {
  any _, sent in follow_ups {
    any asked in sent.sides {
      sent.trail.finds(known.book.leaves, asked.side, side)
        and asked.sent_as is :order | :reminder(_)
    }
  }
}

fn awaited_sides(known: Dossier, standing: Standing, sent: Sent) -> List<Side> {
  proved require standing.is_true_of(known)
  claim every side: Side { result.has(side) == awaits(known, sent, side) }

  var sides = List<Side>()
  traced = trace(known, sent)
  for at, asked in sent.sides {
    invariant every side: Side {
      sides.has(side) == any done in 0..at {
        traced[done] == side and true_state(known, sent, sent.sides[done], side) == :awaited
      }
    }

    side = traced[at] else continue
    if state_of(standing, sent, asked, side) == :awaited { sides.push(side) }
  }

  sides
}

// A manuscript's follow-ups are recorded one at a time, so an earlier one has a lower id.
pub spec fn is_first_to_await(
  known: Dossier,
  follow_ups: Map<Int, Sent>,
  first: Int?,
  side: Side,
) -> Bool {
  (every id, sent in follow_ups {
    if awaits(known, sent, side) { first is some(found) and found <= id }
  })
    and if first is some(id) {
      follow_ups.get(id) is some(sent) and awaits(known, sent, side)
    }
}

// For each side that's awaited, the id of the first follow-up that awaits it.
pub fn first_to_await(
  known: Dossier,
  standing: Standing,
  follow_ups: Map<Int, Sent>,
) -> Map<Side, Int> {
  proved require standing.is_true_of(known)
  claim every side: Side { is_first_to_await(known, follow_ups, result.get(side), side) }

  var found = Map<Side, Int>()
  for id, sent in follow_ups {
    invariant every side, first in found {
      follow_ups.get(first) is some(other) and awaits(known, other, side)
    }

    invariant every done: Int, side: Side {
      if not _rest.has(done)
          and follow_ups.get(done) is some(other)
          and awaits(known, other, side) {
        found.get(side) is some(first) and first <= done
      }
    }

    spec before = found
    sides = awaited_sides(known, standing, sent)
    for at, side in sides {
      invariant every other: Side {
        found.get(other)
          == if sides[..at].has(other) {
            some(min(before.get(other) else id, id))
          } else {
            before.get(other)
          }
      }

      found[side] = min(found.get(side) else id, id)
    }
  }

  found
}
