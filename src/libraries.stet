// The libraries that hold the manuscripts.
import error
import json { Json }
import sql { Row }
import server/db { Page, Tx }
import server/http { Created, Staff }
import server/verbs { Verbs }
import ./access
import ./fields { Added, Name, Paging }

pub fn add_routes(edit router: http.Router<Text>) {
  router.read("GET /libraries", list_libraries)
  router.change("POST /libraries", add_library)
}

data Library is Json, Row { id: Int, name: Text }

fn list_libraries(staff: Staff<Text>, paging: Paging) -> Page<Library> {
  db.page<Library>(access.libraries(staff), "id", paging.page())
}

data NewLibrary is Json { name: Name }

fn add_library(staff: Staff<Text>, edit tx: Tx, new: NewLibrary) -> Created<Added> {
  added = tx.execute_one<Added>("""
    insert into {access.libraries(staff)} (name) values ({new.name})
    on conflict (name) do nothing returning id
    """)
    else fail error.conflict("A library already has that name.", code: "name_taken")
  Created(added)
}

pub fn check_exists(edit tx: Tx, staff: Staff<Text>, id: Int) {
  found = tx.find<Library>(access.libraries(staff), id)
  _ = error.check_field("library_id", found, "isn't a library's id")
}
