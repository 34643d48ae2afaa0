// What the library has sent. The images themselves are kept elsewhere: this has their files' names,
// and what the library says that each one shows.
import error
import json { Json }
import sql { Row }
import server/db { Page, Tx }
import server/http { Created }
import server/row
import server/verbs { Verbs }
import ./access { Reader, Researcher, Supplier }
import ./concordance { Numbering }
import ./fields { Inserted, Name, Paging }
import ./folio { Label }
import ./images { Image }
import ./references { Reference }

const max_images = 20_000  // for each manuscript, which is five for each side of the largest

pub fn add_routes(edit router: http.Router<Text>) {
  router.query("GET /manuscripts/:manuscript/deliveries", list_deliveries)
  router.change("DELETE /manuscripts/:manuscript/deliveries/:id", remove_delivery)
  router.with(http.Options { max_body: 8 << 20, cpu: 2s }, large => {
    large.change("POST /manuscripts/:manuscript/deliveries", add_delivery)
  })

  router.query("GET /manuscripts/:manuscript/images", list_images)
  router.change("PUT /manuscripts/:manuscript/images/:id/label", correct_label)
  router.change("PUT /manuscripts/:manuscript/images/:id/unreadable", mark_unreadable)
  router.change("DELETE /manuscripts/:manuscript/images/:id/unreadable", clear_mark)
}

data NewImage { file: Name, label: Label }
type NewImages = List<NewImage> where 1 <= it.size <= max_images

// The numbering is left out if the library didn't say which one it used.
data NewDelivery is Json { reference: Reference, numbering: Numbering?, images: NewImages }
data AddedDelivery is Json { id: Int, image_ids: List<Int> }
data NewImageRow is Row { delivery_id: Int, file: Text, numbering: Numbering?, label: Label }

fn add_delivery(supplier: Supplier, edit tx: Tx, new: NewDelivery) -> Created<AddedDelivery> {
  files = Set.of(new.images.map(image => image.file))
  error.check(files.size == new.images.size, "A delivery lists each file once.")

  reader = supplier.reader
  references.check_is_new(
    edit tx,
    reader.deliveries(),
    new.reference,
    "That delivery has been entered already.",
  )

  // Counting the images also makes two deliveries that overlap conflict, and one is run again. So a
  // manuscript's images are committed in the order of their ids, which follow-ups go by.
  Inserted { id, stored } = row.required(tx.execute_one<Inserted>("""
    insert into {reader.deliveries()} (reference) values ({new.reference})
    on conflict (manuscript_id, reference) do nothing
    returning id, (select count(*) from {reader.images()}) as stored
    """))

  if stored > max_images - new.images.size {
    fail error.conflict("A manuscript has at most {max_images} images.", code: "too_many")
  }

  _ = tx.insert_all(
    reader.images(),
    new.images.map(image => {
      NewImageRow {
        delivery_id: id,
        file: image.file,
        numbering: new.numbering,
        label: image.label,
      }
    }),
  )

  image_ids = tx.all<Int>("select id from {reader.images()} where delivery_id = {id} order by id")
  Created(AddedDelivery { id, image_ids })
}

// This is for one that was entered by mistake. Its images go with it.
fn remove_delivery(supplier: Supplier, edit tx: Tx, id: Int) {
  if not supplier.may_remove_marks() and has_marks(supplier.reader, edit tx, id) {
    fail error.conflict(
      "That delivery has images that are marked unreadable. An assistant must lift the marks, or the historian remove the delivery.",
      code: "has_marks",
    )
  }

  tx.must_change("delete from {supplier.reader.deliveries()} where id = {id}")
}

fn has_marks(reader: Reader, edit tx: Tx, delivery_id: Int) -> Bool {
  marked = reader.images().where("unreadable_because is not null")
  tx.one<Int>("select id from {marked} where delivery_id = {delivery_id} limit 1") is not none
}

data Delivery is Json, Row { id: Int, reference: Text, entered_at: Moment }

fn list_deliveries(reader: Reader, edit tx: Tx, paging: Paging) -> Page<Delivery> {
  tx.page<Delivery>(reader.deliveries(), "id", paging.page())
}

pub data ImageRow is Json, Row {
  id: Int,
  delivery_id: Int,
  file: Text,
  numbering: Numbering?,
  label: Label,
  unreadable_because: Text?,
}

pub fn ImageRow.image(self) -> Image {
  Image { numbering: @numbering, label: @label, is_readable: @unreadable_because is none }
}

pub fn load_images(reader: Reader, edit tx: Tx) -> List<ImageRow> {
  tx.all<ImageRow>("select * from {reader.images()} order by id")
}

data ReferenceRow is Row { id: Int, reference: Text }

// By the delivery's id.
pub fn load_references(reader: Reader, edit tx: Tx) -> Map<Int, Text> {
  rows = tx.all<ReferenceRow>("select id, reference from {reader.deliveries()}")
  Map.of(rows, row => (row.id, row.reference))
}

data Filter is http.Query { delivery_id: Int? = none }

fn list_images(reader: Reader, edit tx: Tx, filter: Filter, paging: Paging) -> Page<ImageRow> {
  var rows = reader.images()
  if filter.delivery_id is some(id) { rows = rows.where("delivery_id = {id}") }
  tx.page<ImageRow>(rows, "id", paging.page())
}

data NewLabel is Json { numbering: Numbering?, label: Label }

fn correct_label(supplier: Supplier, edit tx: Tx, id: Int, new: NewLabel) {
  tx.must_change("""
    update {supplier.reader.images()} set numbering = {new.numbering}, label = {new.label}
    where id = {id}
    """)
}

data Mark is Json { reason: Name }

fn mark_unreadable(researcher: Researcher, edit tx: Tx, id: Int, mark: Mark) {
  images = researcher.reader.images()
  tx.must_change("update {images} set unreadable_because = {mark.reason} where id = {id}")
}

fn clear_mark(researcher: Researcher, edit tx: Tx, id: Int) {
  images = researcher.reader.images()
  tx.must_change("update {images} set unreadable_because = null where id = {id}")
}
