// The manuscripts that the historian is working on.
import error
import json { Json }
import sql { Row }
import server/db { Page, Tx }
import server/http { Created, SignedIn, Staff }
import server/row
import server/verbs { Verbs }
import ./access { Reader }
import ./concordance { Numbering }
import ./fields { Added, Name, Paging }
import ./libraries

pub fn add_routes(edit router: http.Router<Text>) {
  router.query("GET /manuscripts", list_manuscripts)
  router.change("POST /manuscripts", add_manuscript)
  router.query("GET /manuscripts/:manuscript", load)
}

// The library's own numbering comes with the numbering table.
pub data Manuscript is Json, Row {
  id: Int,
  library_id: Int,
  shelfmark: Text,
  library_numbering: Numbering?,
}

fn list_manuscripts(caller: SignedIn<Text>, edit tx: Tx, paging: Paging) -> Page<Manuscript> {
  visible = access.visible_manuscripts(edit tx, caller)
  tx.page<Manuscript>(visible, "id", paging.page())
}

data NewManuscript is Json { library_id: Int, shelfmark: Name }

fn add_manuscript(staff: Staff<Text>, edit tx: Tx, new: NewManuscript) -> Created<Added> {
  libraries.check_exists(edit tx, staff, new.library_id)
  added = tx.execute_one<Added>("""
    insert into {access.all_manuscripts(staff)} (library_id, shelfmark)
    values ({new.library_id}, {new.shelfmark})
    on conflict (library_id, shelfmark) do nothing returning id
    """)
    else fail error.conflict("That manuscript has been added already.", code: "shelfmark_taken")
  Created(added)
}

pub fn load(reader: Reader, edit tx: Tx) -> Manuscript {
  row.required(tx.one<Manuscript>("select * from {reader.manuscript()}"))
}
