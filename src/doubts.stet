// Which numbers and labels are doubtful, in that they don't lead to one place by themselves. Each
// of those has a flag, and is still doubtful once a person has settled it.
import ./concordance { Side }
import ./dossier { Dossier }
import ./folio { Folio }
import ./passages { never_drops_a_side }
import ./settlements { Subject }

pub spec fn is_doubtful(known: Dossier, subject: Subject) -> Bool {
  match subject {
    :passage(id, number) => known.requested.get(id) is some(each)
      and each.passage.has_doubtful_number(known.book.leaves, number)
    :image(id) => known.delivered.get(id) is some(each)
      and every position: Int { not each.image.must_start_at(known.book.leaves, position) }
  }
}

// The passages' numbers come first, and then the images.
pub fn doubtful_subjects(known: Dossier) -> List<Subject> {
  claim every subject: Subject { result.has(subject) == is_doubtful(known, subject) }

  var found = List<Subject>()
  for id, each in known.requested {
    invariant every subject: Subject {
      found.has(subject)
        == (is_doubtful(known, subject) and subject is :passage(other, _) and not _rest.has(other))
    }

    for number in each.passage.doubtful_numbers(known.book) { found.push(:passage(id, number)) }
  }

  for id, each in known.delivered {
    invariant every subject: Subject {
      found.has(subject)
        == (is_doubtful(known, subject) and not (subject is :image(other) and _rest.has(other)))
    }

    if each.image.certain_position(known.book) is none { found.push(:image(id)) }
  }

  found
}

pub fn has_flag(known: Dossier, subject: Subject) -> Bool {
  claim result == is_doubtful(known, subject)

  match subject {
    :passage(id, number) => known.requested.get(id) is some(each)
      and each.passage.doubtful_numbers(known.book).has(number)
    :image(id) =>
      known.delivered.get(id) is some(each) and each.image.certain_position(known.book) is none
  }
}

// Whether a person has answered "none of these" to the flag as it is now.
pub spec fn is_answered_with_none(known: Dossier, subject: Subject) -> Bool {
  is_doubtful(known, subject)
    and known.settled.get(subject) is some(answer)
    and answer.basis == known.question(subject).basis()
    and answer.positions.is_empty()
}

// A number that's on some leaf drops out of a passage by such an answer, and in no other way.
pub proof fn only_a_person_drops(known: Dossier, id: Int, folio: Folio, position: Int) {
  require known.requested.has(id)
  require known.requested[id].passage.cite(folio.number).fits(known.book.leaves, position)
  require any range in known.requested[id].row.ranges { range.covers(folio) }
  claim is_answered_with_none(known, :passage(id, folio.number))
    or known.requested[id].passage.awaits_a_person(known.book.leaves, folio.number)
    or any side: Side {
      side.face == folio.face
        and known.requested[id].passage.cite(folio.number).fits(known.book.leaves, side.position)
        and known.requested[id].passage.requests(known.book.leaves, side)
    }

  passage = known.requested[id].passage
  if not passage.is_settled_as_none(known.book.leaves, folio.number) {
    never_drops_a_side(passage, known.book.leaves, folio, position)
  }
}
