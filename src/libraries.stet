// The libraries that hold the manuscripts.
import error
import json { Json }
import server/db { Tx }
import server/http { Created, Staff }
import server/verbs { Verbs }
import ./access
import ./fields { Added, Name }

pub fn add_routes(edit router: http.Router<Text>) { router.change("POST /libraries", add_library) }

data NewLibrary is Json { name: Name }

fn add_library(staff: Staff<Text>, edit tx: Tx, new: NewLibrary) -> Created<Added> {
  added = tx.execute_one<Added>("""
    insert into {access.libraries(staff)} (name) values ({new.name})
    on conflict (name) do nothing returning id
    """)
    else fail error.conflict("A library already has that name.", code: "name_taken")
  Created(added)
}
