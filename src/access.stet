// Who is calling, and which rows they may reach. A statement takes each table from one of these
// functions, so a handler can't forget whose the rows are.

import error
import json { Json }
import keys
import sql { Row }
import server/auth
import server/db { Tx }
import server/http { SignedIn, Staff }
import server/row
import server/tables
import server/verbs

// ## Signing in

// The historian is the server's staff, and so has to come last.
pub type Role = librarian | assistant | historian
pub Role is Json
pub Role is Row

// The first migration adds this account, which is the historian's.
const admin_id: Str = "1"

data TokenOwner is Row { id: Int, role: Role }

// The historian's token is a setting. Every other is stored, as its hash.
pub fn sign_in(request: http.SignInRequest, admin_token: keys.Key) -> auth.SignIn<Text> {
  proof = auth.verify_key("ADMIN_TOKEN", request.bearer(), admin_token) catch e {
    return auth.key_unavailable(e)
  }

  if proof is not none {
    return auth.by_proof_lookup(proof, _ => :found(copy admin_id, Int(Role.historian)))
  }

  auth.by_hash(request.bearer(), hash => {
    owner = Accounts.whole().find_by_token<TokenOwner>("token_hash", hash) else return :unknown
    :found("{owner.id}", Int(owner.role))
  })
}

// ## Callers of a route under /manuscripts/:manuscript

// Anyone who may see the manuscript. For the others it doesn't exist.
pub check Reader { manuscript_id: Int, me: auth.Owner, role: Role }

data InManuscript { manuscript: Int }

pub Reader is verbs.Caller<Text> {
  checks = ["sees the manuscript"]
  fn admit(take by: SignedIn<Text>, given: InManuscript, edit tx: Tx) -> Reader {
    admit_reader(edit tx, by, given.manuscript, Role.all)
  }
}

// Someone who enters what the library sends. The historian may stand in for a librarian.
pub check Supplier { pub reader: Reader }

pub Supplier is verbs.Caller<Text> {
  checks = ["sees the manuscript", "not an assistant"]
  fn admit(take by: SignedIn<Text>, given: InManuscript, edit tx: Tx) -> Supplier {
    Supplier { reader: admit_reader(edit tx, by, given.manuscript, [:librarian, :historian]) }
  }
}

// An unreadable mark goes with its image, and a library can't take one away.
pub fn Supplier.may_remove_marks(self) -> Bool { @reader.role == :historian }

// Someone who reads the images. A library can't overrule what they find.
pub check Researcher { pub reader: Reader }

pub Researcher is verbs.Caller<Text> {
  checks = ["sees the manuscript", "not a librarian"]
  fn admit(take by: SignedIn<Text>, given: InManuscript, edit tx: Tx) -> Researcher {
    Researcher { reader: admit_reader(edit tx, by, given.manuscript, [:assistant, :historian]) }
  }
}

pub check Historian { pub reader: Reader }

pub Historian is verbs.Caller<Text> {
  checks = ["sees the manuscript", "not an assistant", "not a librarian"]
  fn admit(take by: SignedIn<Text>, given: InManuscript, edit tx: Tx) -> Historian {
    Historian { reader: admit_reader(edit tx, by, given.manuscript, [:historian]) }
  }
}

fn admit_reader(edit tx: Tx, caller: SignedIn<Text>, id: Int, roles: [Role]) -> Reader {
  account = account_of(edit tx, caller)
  manuscript_id = error.found(tx.one<Int>("select id from {account.manuscripts()} where id = {id}"))
  if not roles.has(account.role) { fail error.forbidden("That's another role's job.") }
  Reader { manuscript_id, me: caller.owner(), role: account.role }
}

// ## Tables

pub type Accounts {}

Accounts is tables.OfMember {
  name = "account"
  member_column = "id"
}

pub fn accounts(staff: Staff<Text>) -> sql.Writable<Accounts, sql.Everyone> {
  Accounts.whole().for_staff(staff)
}

data Account is Row { role: Role, library_id: Int? }

fn account_of(edit tx: Tx, caller: SignedIn<Text>) -> Account {
  row.required(tx.one<Account>("select role, library_id from {Accounts.readable(caller.owner())}"))
}

pub type Libraries {}
Libraries is tables.Unowned { name = "library" }

pub fn libraries(staff: Staff<Text>) -> sql.Writable<Libraries, sql.Everyone> {
  Libraries.whole().for_staff(staff)
}

pub type Manuscripts {}

Manuscripts is tables.Shared {
  name = "manuscript"
  fixed = ["library_id"]
}

pub fn all_manuscripts(_: Staff<Text>) -> sql.Writable<Manuscripts, sql.Everyone> {
  Manuscripts.rows()
}

pub fn visible_manuscripts(edit tx: Tx, caller: SignedIn<Text>) -> sql.Rows<Manuscripts> {
  account_of(edit tx, caller).manuscripts()
}

fn Account.manuscripts(self) -> sql.Rows<Manuscripts> {
  match @role {
    :librarian => Manuscripts.rows().where("library_id = {@library_id}").read_only()
    :assistant | :historian => Manuscripts.rows().read_only()
  }
}

pub fn Reader.manuscript(self) -> sql.Writable<Manuscripts, sql.Everyone> {
  Manuscripts.rows().where("id = {@manuscript_id}")
}

// ## The rows that belong to one manuscript

fn Reader.rows_of<T: tables.OfParent of Manuscripts>(self) -> sql.Writable<T> {
  T.under(@manuscript().as_parents()).writable().under_parent(@manuscript_id)
}

pub type Leaves {}

Leaves is tables.OfParent {
  Parent = Manuscripts
  name = "leaf"
  parent_column = "manuscript_id"
}

pub fn Reader.leaves(self) -> sql.Writable<Leaves> { @rows_of<Leaves>() }

pub type Orders {}

Orders is tables.OfParent {
  Parent = Manuscripts
  name = "image_order"
  parent_column = "manuscript_id"
}

pub fn Reader.orders(self) -> sql.Writable<Orders> { @rows_of<Orders>() }

pub type Passages {}

Passages is tables.OfParent {
  Parent = Manuscripts
  name = "passage"
  mentions = ["order_id"]
  parent_column = "manuscript_id"
}

pub fn Reader.passages(self) -> sql.Writable<Passages> { @rows_of<Passages>() }

pub type Deliveries {}

Deliveries is tables.OfParent {
  Parent = Manuscripts
  name = "delivery"
  parent_column = "manuscript_id"
}

pub fn Reader.deliveries(self) -> sql.Writable<Deliveries> { @rows_of<Deliveries>() }

pub type Images {}

Images is tables.OfParent {
  Parent = Manuscripts
  name = "image"
  mentions = ["delivery_id"]
  parent_column = "manuscript_id"
}

pub fn Reader.images(self) -> sql.Writable<Images> { @rows_of<Images>() }

pub type Settlements {}

Settlements is tables.OfParent {
  Parent = Manuscripts
  name = "settlement"
  mentions = ["passage_id", "image_id"]
  author_column = "settled_by"
  parent_column = "manuscript_id"
}

fn Reader.all_settlements(self) -> tables.Under<Settlements> {
  Settlements.under(@manuscript().as_parents())
}

pub fn Reader.settlements(self) -> sql.Rows<Settlements> { @all_settlements().readable() }

pub fn Reader.own_settlements(self) -> sql.Writable<Settlements> {
  @all_settlements().mine(@me).under_parent(@manuscript_id)
}

pub fn Reader.settlements_to_remove(self) -> tables.ByAnyone<Settlements> {
  @all_settlements().by_anyone()
}

pub type FollowUps {}

FollowUps is tables.OfParent {
  Parent = Manuscripts
  name = "follow_up"
  parent_column = "manuscript_id"
  fixed = ["reference", "sent_on", "letter", "sides", "counts", "trail"]
}

pub fn Reader.follow_ups(self) -> sql.Writable<FollowUps> { @rows_of<FollowUps>() }

pub type Bills {}

Bills is tables.OfParent {
  Parent = Manuscripts
  name = "bill"
  mentions = ["follow_up_id"]
  parent_column = "manuscript_id"
}

pub fn Supplier.bills(self) -> sql.Writable<Bills> { @reader.rows_of<Bills>() }
pub fn Historian.bills(self) -> sql.Rows<Bills> { @reader.rows_of<Bills>().read_only() }
