// The historian adds accounts, and hands out their tokens.
import error
import json { Json }
import sql { Row }
import server/auth
import server/db { Page, Tx }
import server/http { Created, Staff }
import server/row
import server/verbs { Verbs }
import ./access { Role }
import ./fields { Added, Name, Paging }
import ./libraries

pub fn add_routes(edit router: http.Router<Text>) {
  router.read("GET /accounts", list_accounts)
  router.change("POST /accounts", add_account)

  // A token is never stored, so a retry can't be sent the same one. It gets a new one.
  router.change("POST /accounts/:id/token", replace_token, key: :ignored)
}

data Account is Json, Row { id: Int, name: Text, role: Role, library_id: Int? }

fn list_accounts(staff: Staff<Text>, paging: Paging) -> Page<Account> {
  db.page<Account>(access.accounts(staff), "id", paging.page())
}

data NewAccount is Json { name: Name, role: Role, library_id: Int? }

fn add_account(staff: Staff<Text>, edit tx: Tx, new: NewAccount) -> Created<Added> {
  error.check(
    (new.role == :librarian) == (new.library_id is not none),
    "A librarian needs a library_id, and nobody else has one.",
  )
  if new.library_id is some(id) { libraries.check_exists(edit tx, staff, id) }

  Created(row.required(tx.execute_one<Added>("""
    insert into {access.accounts(staff)} (name, role, library_id)
    values ({new.name}, {new.role}, {new.library_id}) returning id
    """)))
}

// The account's last token stops working, so this is also how to shut someone out.
fn replace_token(staff: Staff<Text>, edit tx: Tx, id: Int) -> http.Response {
  token = auth.new_token()
  tx.must_change("update {access.accounts(staff)} set token_hash = {token.hash} where id = {id}")
  http.json_with_token(201, "token", token)
}
