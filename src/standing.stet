// How each of a manuscript's sides stands: whether it's held or missing, and which unreadable image
// of it came last. That's gathered once, for the draft and for all the sent follow-ups.
import ./concordance { Side }
import ./dossier { Dossier }
import ./images { held_sides }
import ./passages { missing_sides }

pub data Standing { held: Set<Side>, missing: Set<Side>, last_unreadable: Map<Side, Int> }

pub spec fn Standing.is_true_of(self, known: Dossier) -> Bool {
  has_last_unreadable(known, @last_unreadable) and every side: Side {
    @held.has(side) == known.holds(side)
      and @missing.has(side) == (known.wants(side) and not known.holds(side))
  }
}

pub fn Standing.of(known: Dossier) -> Standing {
  claim result.is_true_of(known)

  held = held_sides(known.book, known.images())
  missing = Set.of(missing_sides(known.book, known.passages(), held))
  Standing { held, missing, last_unreadable: last_unreadable(known) }
}

pub spec fn fails_to_show(known: Dossier, image_id: Int, side: Side) -> Bool {
  known.delivered.get(image_id) is some(each)
    and not each.image.is_readable
    and each.image.shows(known.book.leaves, side)
}

// A manuscript's deliveries are entered one at a time, so a later image has a higher id.
pub spec fn has_last_unreadable(known: Dossier, found: Map<Side, Int>) -> Bool {
  (every side, id in found { fails_to_show(known, id, side) }) and every id: Int, side: Side {
    if fails_to_show(known, id, side) { found.get(side) is some(last) and id <= last }
  }
}

// The id of the last unreadable image of each side that has one.
fn last_unreadable(known: Dossier) -> Map<Side, Int> {
  claim has_last_unreadable(known, result)

  var found = Map<Side, Int>()
  for id, each in known.delivered {
    invariant every side, last in found { fails_to_show(known, last, side) }
    invariant every done: Int, side: Side {
      if not _rest.has(done) and fails_to_show(known, done, side) {
        found.get(side) is some(last) and done <= last
      }
    }

    if each.image.is_readable { continue }
    spec before = found
    sides = each.image.sides(known.book)
    for at, side in sides {
      invariant every other: Side {
        found.get(other)
          == if sides[..at].has(other) {
            some(max(before.get(other) else id, id))
          } else {
            before.get(other)
          }
      }

      found[side] = max(found.get(side) else id, id)
    }
  }

  found
}
