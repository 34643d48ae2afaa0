// How far the passages have got. Each report is worked out afresh, so none can be out of date.
import error
import json { Json }
import server/http
import server/verbs { Verbs }
import ./access { Reader }
import ./concordance { Numbers, Side, counts_in }
import ./dossier { Dossier, Requested }
import ./fields { Items }
import ./folio { Face, Number }
import ./images { held_sides }
import ./loader
import ./passages { Passage, Status }

pub fn add_routes(edit router: http.Router<Text>) {
  router.with(loader.limits, slow => {
    slow.read("GET /manuscripts/:manuscript/passages", list_passages)
    slow.read("GET /manuscripts/:manuscript/passages/:id/sides", list_sides)
  })
}

data Summary is Json {
  id: Int,
  order_id: Int,
  title: Text,
  status: Status,
  sides_held: Int,
  sides_missing: Int,
  unsettled: List<Number>,
  passed_over: List<Int>,
}

fn list_passages(reader: Reader, request: http.Request) -> Items<Summary> {
  loader.report(reader, request, summaries)
}

spec fn lacks_a_side(known: Dossier, passage: Passage) -> Bool {
  any side: Side {
    passage.requests(known.book.leaves, side) and not known.holds(side)
  }
}

spec fn holds_a_side(known: Dossier, passage: Passage) -> Bool {
  any side: Side {
    passage.requests(known.book.leaves, side) and known.holds(side)
  }
}

spec fn true_status(known: Dossier, passage: Passage) -> Status {
  if passage.is_flagged(known.book.leaves) { return :flagged }
  if lacks_a_side(known, passage) { return :incomplete }
  if holds_a_side(known, passage) { :complete } else { :empty }
}

fn summaries(known: Dossier) -> Items<Summary> {
  // Each passage is listed once, with the status that the manuscript's images give it.
  claim result.items.map(item => item.id) == known.requested.keys()
  claim every item in result.items {
    known.requested.get(item.id) is some(each) and item.status == true_status(known, each.passage)
  }

  claim every item in result.items {
    every number: Number {
      item.unsettled.has(number)
        == known.requested[item.id].passage.awaits_a_person(known.book.leaves, number)
    }
  }

  // Whatever was answered, a number stays flagged until there's a table to look it up in.
  claim every item in result.items {
    passage = known.requested[item.id].passage
    every number: Number {
      if passage.has_doubtful_number(known.book.leaves, number)
          and not counts_in(known.book.leaves, passage.numbering) {
        item.status == :flagged and item.unsettled.has(number)
      }
    }
  }

  claim every item in result.items {
    sides = known.requested[item.id].passage.sides(known.book)
    item.sides_held == sides.count(side => known.holds(side))
      and item.sides_held + item.sides_missing == sides.size
  }

  // It names the leaves that the passage passes over, each once, in the order of the binding.
  claim every item in result.items {
    every position: Int {
      item.passed_over.has(position)
        == known.requested[item.id].passage.passes_over(known.book.leaves, position)
    }
  }

  claim every item in result.items {
    every at in 1..item.passed_over.size { item.passed_over[at - 1] < item.passed_over[at] }
  }

  // The historian is never sent after a leaf that isn't there, or that the numbering does count.
  claim every item in result.items {
    every position in item.passed_over {
      1 < position < known.book.leaves.size
        and not known.book.leaves[position - 1].has(known.requested[item.id].row.numbering)
    }
  }

  held = held_sides(known.book, known.images())
  Items { items: known.requested.map((id, each) => summarize(known, held, id, each)) }
}

fn summarize(known: Dossier, held: Set<Side>, id: Int, each: Requested) -> Summary {
  proved require every side: Side { held.has(side) == known.holds(side) }
  claim result.id == id and result.status == true_status(known, each.passage)
  claim every number: Number {
    result.unsettled.has(number) == each.passage.awaits_a_person(known.book.leaves, number)
  }

  claim result.sides_held == each.passage.sides(known.book).count(side => known.holds(side))
  claim result.sides_held + result.sides_missing == each.passage.sides(known.book).size
  claim result.passed_over == each.passage.passed_over(known.book)

  progress = each.passage.progress(known.book, held)

  // These are the three things that `true_status` goes by.
  prove (progress.unsettled.size > 0) == each.passage.is_flagged(known.book.leaves)
  prove (progress.missing.size > 0) == lacks_a_side(known, each.passage)
  prove (progress.held.size > 0) == holds_a_side(known, each.passage)
  Summary {
    id,
    order_id: each.row.order_id,
    title: each.row.title,
    status: progress.status,
    sides_held: progress.held.size,
    sides_missing: progress.missing.size,
    unsettled: progress.unsettled,
    passed_over: each.passage.passed_over(known.book),
  }
}

data Shot { id: Int, file: Text, is_readable: Bool }

data SideView is Json {
  position: Int,
  face: Face,
  numbers: Numbers,
  is_held: Bool,
  images: List<Shot>,
}

fn list_sides(reader: Reader, request: http.Request, id: Int) -> Items<SideView> {
  loader.report(reader, request, known => sides_of(known, id))
}

spec fn SideView.side(self) -> Side { Side { position: @position, face: @face } }

fn sides_of(known: Dossier, id: Int) -> Items<SideView> {
  claim succeeds == known.requested.has(id)

  // It has each of the passage's sides once, and no other.
  claim if succeeds {
    every side: Side {
      result.items.count(item => item.side() == side)
        == if known.requested[id].passage.requests(known.book.leaves, side) { 1 } else { 0 }
    }
  }

  // Each has its leaf's numbers, and is held exactly when a readable image shows it.
  claim if succeeds {
    every item in result.items {
      identical(item.numbers, known.book.leaves[item.position - 1])
        and item.is_held == known.holds(item.side())
    }
  }

  // Its images are those that show it.
  claim if succeeds {
    every item in result.items {
      every shot: Shot { item.images.has(shot) == shot.is_of(known, item.side()) }
    }
  }

  found = known.requested.get(id) else fail error.not_found()
  held = held_sides(known.book, known.images())
  shots = shots_by_side(known)
  items = found.passage.sides(known.book).map(side => {
    SideView {
      position: side.position,
      face: side.face,
      numbers: known.book.leaves[side.position - 1],
      is_held: held.has(side),
      images: shots.get(side) else [],
    }
  })

  Items { items }
}

spec fn Shot.is_of(self, known: Dossier, side: Side) -> Bool {
  known.delivered.get(@id) is some(each)
    and each.image.shows(known.book.leaves, side)
    and @file == each.row.file
    and @is_readable == each.image.is_readable
}

spec fn lists(shots: Map<Side, List<Shot>>, side: Side, shot: Shot) -> Bool {
  shots.get(side) is some(found) and found.has(shot)
}

fn shots_by_side(known: Dossier) -> Map<Side, List<Shot>> {
  claim every side: Side, shot: Shot { lists(result, side, shot) == shot.is_of(known, side) }

  var shots = Map<Side, List<Shot>>()
  for id, each in known.delivered {
    invariant every side: Side, done: Shot {
      lists(shots, side, done) == (done.is_of(known, side) and not _rest.has(done.id))
    }

    shot = Shot { id, file: each.row.file, is_readable: each.image.is_readable }
    for side in each.image.sides(known.book) { shots.get_or_insert(side, []).push(shot) }
  }

  shots
}
