// The draft of a follow-up order. It's worked out afresh each time.
import codec
import error
import json { Json }
import sha256
import server/db { Tx }
import server/http
import server/verbs { Verbs }
import ./access { Reader }
import ./concordance { Concordance, Numbering, Side }
import ./deliveries
import ./dossier { Dossier }
import ./doubts { is_answered_with_none, is_doubtful, only_a_person_drops }
import ./entries { Entry, Kind }
import ./folio { Folio }
import ./letters { has_sections }
import ./loader
import ./outbox { Sent }
import ./runs { Run, are_runs_of, runs_of }
import ./settlements { Subject }
import ./standing { Standing, fails_to_show, has_last_unreadable }
import ./states { awaits, is_first_to_await, is_on_order }
import ./wordings { leads_to, wording_of }

pub fn add_routes(edit router: http.Router<Text>) {
  router.with(loader.limits, slow => {
    slow.read("GET /manuscripts/:manuscript/follow-up", show_draft)
  })
}

pub data Draft is Json {
  numbering: Numbering,
  sides: List<Entry>,
  letter: Text?,  // There's none if there's nothing to ask for.
  basis: Text,
  // Settling a flagged passage may add sides. Settling a flagged image may take some away, or make
  // them retakes.
  is_final: Bool,
  flagged_passages: List<Int>,
  flagged_images: List<Int>,
}

// A fingerprint of the sides and the letter. The letter names the numbering.
pub fn basis_of(sides: [Entry], letter: Str?) -> Text {
  codec.hex(sha256.sha256("{json.encode(sides)}\n{letter else ""}")[..16])
}

// What a letter refers back to. No other report needs it, so it's no part of the dossier.
pub data History {
  follow_ups: Map<Int, Sent>,           // by id
  delivery_references: Map<Int, Text>,  // by id
}

pub fn History.load(reader: Reader, edit tx: Tx) -> History {
  History {
    follow_ups: outbox.load(reader, edit tx),
    delivery_references: deliveries.load_references(reader, edit tx),
  }
}

fn show_draft(reader: Reader, request: http.Request) -> Draft {
  loader.report_with(reader, request, tx => History.load(reader, edit tx), draft_follow_up)
}

pub fn draft_follow_up(known: Dossier, history: History) -> Draft {
  claim succeeds == (known.manuscript.library_numbering is not none)

  // It has every missing side once and no other, by the library's number for that leaf.
  claim if succeeds {
    every side: Side {
      result.sides.count(entry => entry.side() == side)
        == if known.wants(side) and not known.holds(side) { 1 } else { 0 }
    }
  }

  claim if succeeds and known.manuscript.library_numbering is some(library) {
    result.numbering == library and every entry in result.sides {
      entry.folio?.number == known.book.leaves[entry.position - 1].get(library)
        and (entry.folio?.face else entry.face) == entry.face
    }
  }

  // A side is a reminder exactly when some follow-up awaits it, and names the first that does.
  claim if succeeds {
    every entry in result.sides {
      (entry.kind == :reminder)
          == (any _, sent in history.follow_ups { awaits(known, sent, entry.side()) })
        and is_first_to_await(known, history.follow_ups, entry.follow_up_id, entry.side())
    }
  }

  // Any other is a retake exactly when an unreadable image shows it.
  claim if succeeds {
    every entry in result.sides {
      if entry.kind != :reminder {
        (entry.kind == :retake) == any id: Int { fails_to_show(known, id, entry.side()) }
      }
    }
  }

  // A reminder of a removed follow-up never keeps a side from being ordered.
  claim if succeeds {
    every entry in result.sides {
      if entry.kind == :reminder { is_on_order(known, history.follow_ups, entry.side()) }
    }
  }

  // Each has words that lead to that side and no other.
  claim if succeeds {
    every entry in result.sides {
      leads_to(entry.wording, known.book.leaves, result.numbering, entry.side())
    }
  }

  // The letter has a line for each run of them.
  claim if succeeds and not known.manuscript.shelfmark.has('\n') {
    match result.letter {
      some(letter) => result.sides.size > 0 and any runs: List<Run>, retaken: Map<Side, Int> {
        has_last_unreadable(known, retaken)
          and are_runs_of(runs, result.sides, known.book.leaves, result.numbering, retaken)
          and has_sections(letter, runs)
      }
      none => result.sides.is_empty()
    }
  }

  // It names each passage and image with an unsettled flag, and is final exactly when there's none.
  claim if succeeds {
    every id: Int {
      result.flagged_passages.has(id) == is_flagged_passage(known, id)
        and result.flagged_images.has(id) == is_flagged_image(known, id)
    }
  }

  claim if succeeds {
    result.is_final == (result.flagged_passages.is_empty() and result.flagged_images.is_empty())
  }

  // It's never final while the list of flags has one that's unsettled.
  claim every subject: Subject {
    if succeeds and result.is_final and is_doubtful(known, subject) { known.settled.has(subject) }
  }

  // Once a final draft is filled, the historian has every side that was ordered, unless no leaf
  // has its number, or a person has said that it's none of those that do.
  claim every id: Int, folio: Folio, position: Int {
    if succeeds
        and result.is_final
        and known.requested.get(id) is some(each)
        and each.passage.cite(folio.number).fits(known.book.leaves, position)
        and not is_answered_with_none(known, :passage(id, folio.number))
        and any range in each.row.ranges { range.covers(folio) } {
      any side: Side {
        side.face == folio.face
          and each.passage.cite(folio.number).fits(known.book.leaves, side.position)
          and (known.holds(side) or result.sides.count(entry => entry.side() == side) == 1)
      }
    }
  } by {
    only_a_person_drops(known, id, folio, position)
  }

  manuscript = known.manuscript
  numbering = manuscript.library_numbering
    else fail error.conflict("The library's numbering table is needed first.", code: "no_table")

  standing = Standing.of(known)
  awaited_in = states.first_to_await(known, standing, history.follow_ups)
  sides = entries_for(known.book, numbering, standing, awaited_in)
  remarks = remarks_on(known, history, standing.last_unreadable, sides)
  runs = runs_of(known.book, numbering, sides, standing.last_unreadable)
  letter = letters.write(manuscript.shelfmark, numbering, runs, remarks)
  basis = basis_of(sides, letter)
  (flagged_passages, flagged_images) = (flagged_passage_ids(known), flagged_image_ids(known))
  is_final = flagged_passages.is_empty() and flagged_images.is_empty()
  Draft { numbering, sides, letter, basis, is_final, flagged_passages, flagged_images }
}

fn entries_for(
  book: Concordance,
  library: Numbering,
  standing: Standing,
  awaited_in: Map<Side, Int>,
) -> List<Entry> {
  // It has every missing side once, and no other side.
  claim every side: Side {
    result.count(entry => entry.side() == side)
      == if standing.missing.has(side) and 1 <= side.position <= book.leaves.size { 1 } else { 0 }
  }

  // Each goes by the number that the library has for that leaf.
  claim every entry in result {
    1 <= entry.position <= book.leaves.size
      and entry.folio?.number == book.leaves[entry.position - 1].get(library)
      and (entry.folio?.face else entry.face) == entry.face
  }

  book.sides().filter(side => standing.missing.has(side)).map(side => {
    Entry {
      position: side.position,
      face: side.face,
      folio: book.folio_of(side, library),
      wording: wording_of(book, library, side),
      kind: kind_of(awaited_in.has(side), standing.last_unreadable.has(side)),
      follow_up_id: awaited_in.get(side),
    }
  })
}

table kind_of(is_awaited: Bool, has_unreadable_image: Bool) -> Kind {
  true  | _     => :reminder
  false | true  => :retake
  false | false => :new
}

// What the letter adds to the wordings of the sides that aren't new.
fn remarks_on(
  known: Dossier,
  history: History,
  last_unreadable: Map<Side, Int>,
  sides: [Entry],
) -> Map<Side, Text> {
  var remarks = Map<Side, Text>()
  for entry in sides {
    remarks[entry.side()] = match entry.kind {
      :new => continue
      :retake => {
        image = known.delivered[last_unreadable[entry.side()]].row
        "in place of {image.file}, from delivery {history.delivery_references[image.delivery_id]}"
      }
      :reminder => {
        earlier = history.follow_ups[entry.follow_up_id else panic("a reminder has a follow-up")]
        "see {earlier.reference}, sent on {earlier.sent_on}"
      }
    }
  }

  remarks
}

spec fn is_flagged_passage(known: Dossier, id: Int) -> Bool {
  known.requested.get(id) is some(each) and each.passage.is_flagged(known.book.leaves)
}

fn flagged_passage_ids(known: Dossier) -> List<Int> {
  claim every id: Int { result.has(id) == is_flagged_passage(known, id) }

  known.requested.filter_map((id, each) => {
    if each.passage.unsettled_numbers(known.book).size > 0 { some(id) } else { none }
  })
}

// An unreadable image counts too, since settling it may call for a retake.
spec fn is_flagged_image(known: Dossier, id: Int) -> Bool {
  known.delivered.get(id) is some(each)
    and every side: Side { not each.image.shows(known.book.leaves, side) }
}

fn flagged_image_ids(known: Dossier) -> List<Int> {
  claim every id: Int { result.has(id) == is_flagged_image(known, id) }

  known.delivered.filter_map((id, each) => {
    if each.image.sides(known.book).is_empty() { some(id) } else { none }
  })
}
