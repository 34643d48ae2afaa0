// The historian's orders. Each names some passages, in one numbering. An order may come before the
// numbering table does, so its numbers are kept just as they were written.
import error
import json { Json }
import sql { Row }
import server/db { Tx }
import server/http { Created }
import server/row
import server/verbs { Verbs }
import ./access { Historian, Reader }
import ./concordance { Numbering }
import ./fields { Inserted, Items, Name }
import ./folio { Range }
import ./numbering_tables { max_leaves }
import ./passages { Passage }
import ./references { Reference }

const max_passages = 200  // for each manuscript

pub fn add_routes(edit router: http.Router<Text>) {
  router.query("GET /manuscripts/:manuscript/orders", list_orders)
  router.change("DELETE /manuscripts/:manuscript/passages/:id", withdraw_passage)
  router.with(http.Options { max_body: 1 << 20 }, large => {
    large.change("POST /manuscripts/:manuscript/orders", add_order)
  })
}

type Ranges = List<Range> where 1 <= it.size <= 20
data NewPassage { title: Name, ranges: Ranges }
type NewPassages = List<NewPassage> where 1 <= it.size <= max_passages
data NewOrder is Json { reference: Reference, numbering: Numbering, passages: NewPassages }
data AddedOrder is Json { id: Int, passage_ids: List<Int> }

fn add_order(historian: Historian, edit tx: Tx, new: NewOrder) -> Created<AddedOrder> {
  reader = historian.reader
  references.check_is_new(
    edit tx,
    reader.orders(),
    new.reference,
    "That order has been entered already.",
  )
  Inserted { id, stored } = row.required(tx.execute_one<Inserted>("""
    insert into {reader.orders()} (reference, numbering) values ({new.reference}, {new.numbering})
    on conflict (manuscript_id, reference) do nothing
    returning id, (select count(*) from {reader.passages()}) as stored
    """))

  if stored > max_passages - new.passages.size {
    fail error.conflict("A manuscript has at most {max_passages} passages.", code: "too_many")
  }

  passage_ids = new.passages.map(passage => add_passage(reader, edit tx, id, passage))
  Created(AddedOrder { id, passage_ids })
}

fn add_passage(reader: Reader, edit tx: Tx, order_id: Int, new: NewPassage) -> Int {
  span = new.ranges.sum(range => range.last.number.whole - range.first.number.whole + 1)
  error.check(span <= max_leaves, "A passage spans at most {max_leaves} numbers.")
  row.required(tx.execute_one<Int>("""
    insert into {reader.passages()} (order_id, title, ranges)
    values ({order_id}, {new.title}, {new.ranges}::text[]) returning id
    """))
}

// An order goes with its last passage.
fn withdraw_passage(historian: Historian, edit tx: Tx, id: Int) {
  (orders, passages) = (historian.reader.orders(), historian.reader.passages())
  tx.must_change("delete from {passages} where id = {id}")
  tx.execute("delete from {orders} where id not in (select passage.order_id from {passages})")
}

pub data PassageRow {
  id: Int,
  order_id: Int,
  title: Text,
  numbering: Numbering,
  ranges: List<Range>,
}

PassageRow is Row

pub fn PassageRow.passage(self) -> Passage { Passage { numbering: @numbering, ranges: @ranges } }

pub fn load_passages(reader: Reader, edit tx: Tx) -> List<PassageRow> {
  tx.all<PassageRow>("""
    select passage.id, order_id, title, numbering, ranges
    from {reader.passages()} join {reader.orders()} on image_order.id = order_id order by passage.id
    """)
}

data OrderRow is Row { id: Int, reference: Text, numbering: Numbering }
data PassageView { id: Int, title: Text, ranges: List<Range> }

data OrderView is Json {
  id: Int,
  reference: Text,
  numbering: Numbering,
  passages: List<PassageView>,
}

fn list_orders(reader: Reader, edit tx: Tx) -> Items<OrderView> {
  orders = tx.all<OrderRow>("select id, reference, numbering from {reader.orders()} order by id")
  all_passages = load_passages(reader, edit tx)
  items = orders.map(order => {
    passages = all_passages
      .filter(passage => passage.order_id == order.id)
      .map(passage => PassageView { id: passage.id, title: passage.title, ranges: passage.ranges })
    OrderView { id: order.id, reference: order.reference, numbering: order.numbering, passages }
  })

  Items { items }
}
