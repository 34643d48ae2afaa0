// What has become of each side that a follow-up asked for. It's worked out afresh each time.
import json { Json }
import ./concordance { Side }
import ./dossier { Dossier }
import ./images { held_sides }
import ./outbox { Sent }
import ./passages { missing_sides }

pub type State = untraced | received | unwanted | unreadable | unordered | awaited
pub State is Json

// Whether the image was entered after the follow-up, or after one that the side at this index
// names and that hasn't been removed. That one is the earlier, so a reminder goes by it.
spec fn is_answer(all: Map<Int, Sent>, sent: Sent, at: Int, image_id: Int) -> Bool {
  image_id > sent.trail.value.last_image_id
    or (sent.follow_up_ids.get(at) is some(some(id))
      and all.get(id) is some(named)
      and image_id > named.trail.value.last_image_id)
}

// The state of the side that was sent at this index, and has been traced to `side`.
spec fn true_state(known: Dossier, all: Map<Int, Sent>, sent: Sent, at: Int, side: Side) -> State {
  if known.holds(side) { return :received }
  if not known.wants(side) { return :unwanted }
  has_come = any id, each in known.delivered {
    is_answer(all, sent, at, id) and each.image.shows(known.book.leaves, side)
  }

  if has_come { return :unreadable }
  if sent.follow_up_ids.get(at) is some(some(id)) and not all.has(id) { return :unordered }
  :awaited
}

pub spec fn has_state(
  known: Dossier,
  all: Map<Int, Sent>,
  sent: Sent,
  at: Int,
  state: State,
) -> Bool {
  trail = sent.trail.value
  as_sent = trail.sides.get(at) else return false
  if state == :untraced {
    return every side: Side { not trail.finds(known.book.leaves, as_sent, side) }
  }

  any side: Side {
    trail.finds(known.book.leaves, as_sent, side)
      and state == true_state(known, all, sent, at, side)
  }
}

// How each of the manuscript's sides stands. It's gathered once for all the follow-ups.
pub data Standing { held: Set<Side>, missing: Set<Side>, last_unreadable: Map<Side, Int> }

pub spec fn Standing.is_true_of(self, known: Dossier) -> Bool {
  known.has_last_unreadable(@last_unreadable) and every side: Side {
    @held.has(side) == known.holds(side)
      and @missing.has(side) == (known.wants(side) and not known.holds(side))
  }
}

pub fn Standing.of(known: Dossier) -> Standing {
  claim result.is_true_of(known)

  held = held_sides(known.book, known.images())
  missing = Set.of(missing_sides(known.book, known.passages(), held))
  Standing { held, missing, last_unreadable: known.last_unreadable() }
}

// The id of the last image that had been entered when the wait for the side at this index began.
fn waits_since(all: Map<Int, Sent>, sent: Sent, at: Int) -> Int {
  claim every image_id: Int { (image_id > result) == is_answer(all, sent, at, image_id) }

  own = sent.trail.value.last_image_id
  named = all.get(sent.follow_up_ids[at] else return own) else return own
  min(own, named.trail.value.last_image_id)
}

fn Standing.state(self, all: Map<Int, Sent>, sent: Sent, at: Int, side: Side) -> State {
  if @held.has(side) { return :received }
  if not @missing.has(side) { return :unwanted }
  if @last_unreadable.get(side) is some(id) and id > waits_since(all, sent, at) {
    return :unreadable
  }

  if sent.follow_up_ids[at] is some(named) and not all.has(named) { return :unordered }
  :awaited
}

// They're in the order that the sides were sent. `all` needs only the follow-ups that they name,
// and one that it lacks counts as removed.
pub fn states(known: Dossier, standing: Standing, all: Map<Int, Sent>, sent: Sent) -> List<State> {
  proved require standing.is_true_of(known)
  claim result.size == sent.trail.value.sides.size
  claim every at, state in result { has_state(known, all, sent, at, state) }

  traced = sent.trail.value.trace(known.book)
  List.filled_by(traced.size, at => {
    standing.state(all, sent, at, traced[at] else return :untraced)
  })
}

// Whether the follow-up is waiting for the side that's now here.
pub spec fn awaits(known: Dossier, all: Map<Int, Sent>, sent: Sent, side: Side) -> Bool {
  any at, as_sent in sent.trail.value.sides {
    sent.trail.value.finds(known.book.leaves, as_sent, side)
      and true_state(known, all, sent, at, side) == :awaited
  }
}

// Whether some follow-up ordered the side that's now here, or reminded the library of one that
// hasn't been removed.
pub spec fn is_on_order(known: Dossier, all: Map<Int, Sent>, side: Side) -> Bool {
  any _, sent in all {
    any at, as_sent in sent.trail.value.sides {
      sent.trail.value.finds(known.book.leaves, as_sent, side)
        and if sent.follow_up_ids.get(at) is some(some(named)) { all.has(named) }
    }
  }
}

fn awaited_sides(
  known: Dossier,
  standing: Standing,
  all: Map<Int, Sent>,
  sent: Sent,
) -> List<Side> {
  proved require standing.is_true_of(known)
  claim every side: Side { result.has(side) == awaits(known, all, sent, side) }

  var sides = List<Side>()
  traced = sent.trail.value.trace(known.book)
  for at, found in traced {
    invariant every side: Side {
      sides.has(side) == any done in 0..at {
        traced[done] == side and true_state(known, all, sent, done, side) == :awaited
      }
    }

    side = found else continue
    if standing.state(all, sent, at, side) == :awaited { sides.push(side) }
  }

  sides
}

// A manuscript's follow-ups are recorded one at a time, so an earlier one has a lower id.
pub spec fn is_first_to_await(
  known: Dossier,
  sent: Map<Int, Sent>,
  first: Int?,
  side: Side,
) -> Bool {
  (every id, each in sent {
    if awaits(known, sent, each, side) { first is some(found) and found <= id }
  })
    and if first is some(id) {
      sent.get(id) is some(each) and awaits(known, sent, each, side)
    }
}

// For each side that's awaited, the id of the first follow-up that awaits it.
pub fn first_to_await(known: Dossier, standing: Standing, sent: Map<Int, Sent>) -> Map<Side, Int> {
  proved require standing.is_true_of(known)
  claim every side: Side { is_first_to_await(known, sent, result.get(side), side) }

  var found = Map<Side, Int>()
  for id, each in sent {
    invariant every side, first in found {
      sent.get(first) is some(other) and awaits(known, sent, other, side)
    }

    invariant every done: Int, side: Side {
      if not _rest.has(done)
          and sent.get(done) is some(other)
          and awaits(known, sent, other, side) {
        found.get(side) is some(first) and first <= done
      }
    }

    spec before = found
    sides = awaited_sides(known, standing, sent, each)
    for at, side in sides {
      invariant every other: Side {
        found.get(other)
          == if sides[..at].has(other) {
            some(min(before.get(other) else id, id))
          } else {
            before.get(other)
          }
      }

      found[side] = min(found.get(side) else id, id)
    }
  }

  found
}
