// Librarians enter a manuscript's numbering table, and correct it by entering it again. Nothing
// that's worked out from it is stored, so a correction reaches all earlier orders and deliveries.
import error
import json { Json }
import sql { Row }
import server/db { Tx }
import server/http
import server/verbs { Verbs }
import ./access { Reader, Supplier }
import ./concordance { Citation, Concordance, Numbering, Numbers }
import ./manuscripts

pub const max_leaves = 2000
const max_numberings = 8

// A volume of several treatises may start again from 1 in each.
const max_repeats = 100

pub fn add_routes(edit router: http.Router<Text>) {
  router.query("GET /manuscripts/:manuscript/table", show_table)
  router.with(http.Options { max_body: 2 << 20 }, large => {
    large.change("PUT /manuscripts/:manuscript/table", replace_table)
  })
}

type Leaves = List<Numbers> where 1 <= it.size <= max_leaves
data Table is Json { library_numbering: Numbering, leaves: Leaves }

fn Table.check(self) {
  var numberings = Set<Text>(), uses = Map<Citation, Int>()
  for numbers in @leaves {
    for numbering, number in numbers {
      numberings.add(numbering)
      uses.increment(Citation { numbering, number })
    }
  }

  error.check(numberings.has(@library_numbering), "No leaf has a number in the library_numbering.")
  error.check(numberings.size <= max_numberings, "A table has at most {max_numberings} numberings.")
  error.check(
    uses.all((_, count) => count <= max_repeats),
    "A numbering gives one number to at most {max_repeats} leaves.",
  )
}

data LeafRow is Row { position: Int, numbers: json.AsText<Numbers> }

fn replace_table(supplier: Supplier, edit tx: Tx, new: Table) {
  new.check()
  reader = supplier.reader
  rows = List.filled_by(new.leaves.size, at => {
    LeafRow { position: at + 1, numbers: json.AsText(new.leaves[at]) }
  })

  tx.must_change("update {reader.manuscript()} set library_numbering = {new.library_numbering}")
  tx.execute("delete from {reader.leaves()}")
  _ = tx.insert_all(reader.leaves(), rows)
}

fn show_table(reader: Reader, edit tx: Tx) -> Table {
  library_numbering = manuscripts.load(reader, edit tx).library_numbering
    else fail error.not_found("No numbering table has been entered yet.")
  Table { library_numbering, leaves: load_leaves(reader, edit tx) }
}

fn load_leaves(reader: Reader, edit tx: Tx) -> List<Numbers> {
  rows = tx.all<LeafRow>("select position, numbers from {reader.leaves()} order by position")
  rows.map(leaf => leaf.numbers.value)
}

// It has no leaves until a table has been entered.
pub fn load(reader: Reader, edit tx: Tx) -> Concordance {
  Concordance(load_leaves(reader, edit tx))
}
