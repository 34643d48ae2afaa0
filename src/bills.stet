// What a library has charged for a manuscript's images.
import error
import json { AsText, Json }
import sql { Row }
import time { Date }
import server/db { Tx }
import server/http { Created }
import server/row
import server/verbs { Verbs }
import ./access { Historian, Supplier }
import ./fields { Added, Inserted }
import ./outbox { Counts }
import ./references { Reference }

const max_bills = 1000  // for each manuscript

pub fn add_routes(edit router: http.Router<Text>) {
  router.query("GET /manuscripts/:manuscript/bills", list_bills)
  router.change("POST /manuscripts/:manuscript/bills", add_bill)
  router.change("DELETE /manuscripts/:manuscript/bills/:id", remove_bill)
}

// Several dinars have three decimal places.
type Amount = Decimal(3)
type Charge = Amount where 0 <= it <= 100_000_000_000
type Currency = Text where is_currency(it), "must be three capital letters, such as EUR"

fn is_currency(code: Str) -> Bool { code.size == 3 and code.bytes.all(byte => byte is 'A'..='Z') }

data NewBill is Json {
  reference: Reference,
  issued_on: Date,
  amount: Charge,
  currency: Currency,
  follow_up_id: Int?,
}

fn add_bill(supplier: Supplier, edit tx: Tx, new: NewBill) -> Created<Added> {
  if new.follow_up_id is some(id) { outbox.check_exists(supplier.reader, edit tx, id) }

  bills = supplier.bills()
  references.check_is_new(edit tx, bills, new.reference, "That bill has been entered already.")
  Inserted { id, stored } = row.required(tx.execute_one<Inserted>("""
    insert into {bills} (reference, issued_on, amount, currency, follow_up_id)
    values ({new.reference}, {new.issued_on}::date, {new.amount}::numeric, {new.currency},
      {new.follow_up_id})
    on conflict (manuscript_id, reference) do nothing
    returning id, (select count(*) from {bills}) as stored
    """))

  if stored >= max_bills {
    fail error.conflict("A manuscript has at most {max_bills} bills.", code: "too_many")
  }

  Created(Added { id })
}

fn remove_bill(supplier: Supplier, edit tx: Tx, id: Int) {
  tx.must_change("delete from {supplier.bills()} where id = {id}")
}

pub fn any_names(historian: Historian, edit tx: Tx, follow_up_id: Int) -> Bool {
  naming = historian.bills().where("follow_up_id = {follow_up_id}")
  tx.one<Int>("select id from {naming} limit 1") is not none
}

data Bill is Row {
  id: Int,
  reference: Text,
  issued_on: Date,
  amount: Amount,
  currency: Text,
  follow_up_id: Int?,
  counts: AsText<Counts>?,  // that follow-up's
}

data Bills is Json { items: List<Bill>, totals: Map<Text, Amount> }

fn list_bills(supplier: Supplier, edit tx: Tx) -> Bills {
  items = tx.all<Bill>("""
    select bill.*, follow_up.counts from {supplier.bills()}
    left join {supplier.reader.follow_ups()} on follow_up.id = bill.follow_up_id
    order by bill.issued_on, bill.id
    """)

  var totals = Map<Text, Amount>()
  for bill in items { totals.get_or_insert(bill.currency, 0) += bill.amount }
  Bills { items, totals }
}
