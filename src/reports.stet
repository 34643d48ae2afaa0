// How far the passages have got. Each report is worked out afresh, so none can be out of date.
import error
import json { Json }
import server/db { Tx }
import server/http
import server/verbs { Verbs }
import ./access { Reader }
import ./concordance { Numbers, Side }
import ./dossier { Dossier, Requested }
import ./fields { Items }
import ./folio { Face, Number }
import ./images { held_sides }
import ./passages { Status }

pub fn add_routes(edit router: http.Router<Text>) {
  router.query("GET /manuscripts/:manuscript/passages", list_passages)
  router.query("GET /manuscripts/:manuscript/passages/:id/sides", list_sides)
}

data Summary is Json {
  id: Int,
  order_id: Int,
  title: Text,
  status: Status,
  sides_held: Int,
  sides_missing: Int,
  unsettled: List<Number>,
}

fn list_passages(reader: Reader, edit tx: Tx) -> Items<Summary> {
  known = Dossier.load(reader, edit tx)
  held = held_sides(known.book, known.images())
  items = known.requested.map(each => {
    progress = each.passage.progress(known.book, held)
    Summary {
      id: each.row.id,
      order_id: each.row.order_id,
      title: each.row.title,
      status: progress.status,
      sides_held: progress.held.size,
      sides_missing: progress.missing.size,
      unsettled: progress.unsettled,
    }
  })

  Items { items }
}

data Shot { id: Int, file: Text, is_readable: Bool }

data SideView is Json {
  position: Int,
  face: Face,
  numbers: Numbers,
  is_held: Bool,
  images: List<Shot>,
}

fn list_sides(reader: Reader, edit tx: Tx, id: Int) -> Items<SideView> {
  known = Dossier.load(reader, edit tx)
  found = known.requested.first_where(each => each.row.id == id) else fail error.not_found()
  held = held_sides(known.book, known.images())
  shots = shots_by_side(known)
  items = found.passage.sides(known.book).map(side => {
    SideView {
      position: side.position,
      face: side.face,
      numbers: known.book.leaves[side.position - 1],
      is_held: held.has(side),
      images: shots.get(side) else [],
    }
  })

  Items { items }
}

fn shots_by_side(known: Dossier) -> Map<Side, List<Shot>> {
  var shots = Map<Side, List<Shot>>()
  for each in known.delivered {
    shot = Shot { id: each.row.id, file: each.row.file, is_readable: each.image.is_readable }
    for side in each.image.sides(known.book) { shots.get_or_insert(side, []).push(shot) }
  }

  shots
}
