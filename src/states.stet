// What has become of each side that a follow-up asked for. It's worked out afresh each time.
import json { Json }
import ./concordance { Side }
import ./dossier { Dossier }
import ./follow_up
import ./images { held_sides }
import ./outbox { Sent }
import ./tracing { Trail }

pub type State = untraced | received | unwanted | unreadable | awaited
pub State is Json

// The state of a sent side that has been traced to this one.
spec fn true_state(known: Dossier, trail: Trail, side: Side) -> State {
  if known.holds(side) { return :received }
  if not known.wants(side) { return :unwanted }
  has_come = any id, each in known.delivered {
    id > trail.last_image_id and each.image.shows(known.book.leaves, side)
  }

  if has_come { :unreadable } else { :awaited }
}

pub spec fn has_state(known: Dossier, trail: Trail, sent: Side, state: State) -> Bool {
  if state == :untraced {
    return every side: Side { not trail.finds(known.book.leaves, sent, side) }
  }

  any side: Side {
    trail.finds(known.book.leaves, sent, side) and state == true_state(known, trail, side)
  }
}

// How each of the manuscript's sides stands. It's gathered once for all the follow-ups.
pub data Standing { held: Set<Side>, missing: Set<Side>, last_unreadable: Map<Side, Int> }

pub spec fn Standing.is_true_of(self, known: Dossier) -> Bool {
  known.has_last_unreadable(@last_unreadable) and every side: Side {
    @held.has(side) == known.holds(side)
      and @missing.has(side) == (known.wants(side) and not known.holds(side))
  }
}

pub fn Standing.of(known: Dossier) -> Standing {
  claim result.is_true_of(known)

  images = known.images()
  Standing {
    held: held_sides(known.book, images),
    missing: Set.of(follow_up.missing_sides(known.book, known.passages(), images)),
    last_unreadable: known.last_unreadable(),
  }
}

fn Standing.state(self, trail: Trail, side: Side) -> State {
  if @held.has(side) { return :received }
  if not @missing.has(side) { return :unwanted }
  if @last_unreadable.get(side) is some(id) and id > trail.last_image_id { return :unreadable }
  :awaited
}

// They're in the order that the sides were sent.
pub fn states(known: Dossier, standing: Standing, trail: Trail) -> List<State> {
  proved require standing.is_true_of(known)
  claim result.size == trail.sides.size
  claim every at, sent in trail.sides { has_state(known, trail, sent, result[at]) }

  trail.trace(known.book).map(found => standing.state(trail, found else return :untraced))
}

// Whether the follow-up is waiting for the side that's now here.
pub spec fn awaits(known: Dossier, trail: Trail, side: Side) -> Bool {
  true_state(known, trail, side) == :awaited
    and any sent in trail.sides { trail.finds(known.book.leaves, sent, side) }
}

fn awaited_sides(known: Dossier, standing: Standing, trail: Trail) -> List<Side> {
  proved require standing.is_true_of(known)
  claim every side: Side { result.has(side) == awaits(known, trail, side) }

  traced = trail.trace(known.book)
  prove every side: Side {
    traced.has(side) == any sent in trail.sides { trail.finds(known.book.leaves, sent, side) }
  }

  traced.filter_map(found => found).filter(side => standing.state(trail, side) == :awaited)
}

// A manuscript's follow-ups are recorded one at a time, so an earlier one has a lower id.
pub spec fn is_first_to_await(
  known: Dossier,
  sent: Map<Int, Sent>,
  first: Int?,
  side: Side,
) -> Bool {
  (every id, each in sent {
    if awaits(known, each.trail.value, side) { first is some(found) and found <= id }
  })
    and if first is some(id) {
      sent.get(id) is some(each) and awaits(known, each.trail.value, side)
    }
}

// For each side that's awaited, the id of the first follow-up that awaits it.
pub fn first_to_await(known: Dossier, standing: Standing, sent: Map<Int, Sent>) -> Map<Side, Int> {
  proved require standing.is_true_of(known)
  claim every side: Side { is_first_to_await(known, sent, result.get(side), side) }

  var found = Map<Side, Int>()
  for id, each in sent {
    invariant every side, first in found {
      sent.get(first) is some(other) and awaits(known, other.trail.value, side)
    }

    invariant every done: Int, side: Side {
      if not _rest.has(done)
          and sent.get(done) is some(other)
          and awaits(known, other.trail.value, side) {
        found.get(side) is some(first) and first <= done
      }
    }

    spec before = found
    sides = awaited_sides(known, standing, each.trail.value)
    for at, side in sides {
      invariant every other: Side {
        found.get(other)
          == if sides[..at].has(other) {
            some(min(before.get(other) else id, id))
          } else {
            before.get(other)
          }
      }

      found[side] = min(found.get(side) else id, id)
    }
  }

  found
}
