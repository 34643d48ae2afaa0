// Helpers for the tests that run the real server beside an empty database.
import json
import keys { FakeKeys }
import sql
import tasks
import server/db { Schema }
import server/scenarios { Reply, TestClient, as_user }
import server/test_db
import ./database
import ./main
import ./sample

const admin_token: Str = "the historian's token for tests"

// The test database accepts any client, so its password is empty.
pub fn test_keys() -> FakeKeys {
  FakeKeys.with_keys([("DATABASE_URL", "".bytes), ("ADMIN_TOKEN", admin_token.bytes)])
}

pub fn with_server(scene: fn()) { test_db.run(main.main, database.Migrations.steps, scene) }

// The earlier versions whose data has to open, and how many of the migrations each had run.
pub table Version        | steps: Size {
  before_respellings     | 11  // It compared references exactly as they were typed.
  before_follow_ups      | 14  // It drafted follow-ups, but didn't keep them.
  before_invisible_marks | 16  // It kept follow-ups, at first with a line for each side.
}

// Runs today's server on rows that an earlier version wrote.
pub fn with_older_data(version: Version, inserts: [Sql], scene: fn()) {
  test_db.run(main.main, database.Migrations.steps[..version.steps], inserts: inserts, scene)
}

// The whole test is run again for each order in which the requests' steps are tried.
pub fn at_once<T: Owned>(count: Size, act: concurrent fn(Int) -> T) -> List<T> {
  simulate(only: [], () => tasks.map_index(count, act))
}

pub fn with_token(name: Str, token: Str) -> TestClient {
  as_user(name).with_header("authorization", "Bearer {token}")
}

pub fn historian() -> TestClient { with_token("historian", admin_token) }

pub fn add_account(name: Str, role: Str, library_id: Int? = none) -> TestClient {
  body = json.object().put("name", name).put("role", role).put("library_id", library_id).finish()
  id = historian().post("/accounts", body).int_at("id")
  with_token(name, historian().post("/accounts/{id}/token", "").text_at("token"))
}

// One manuscript, at `path`, and the people who work on it.
pub data Study { path: Text, librarian: TestClient, assistant: TestClient }

pub fn Study.new(name: Str) -> Study {
  library = historian().post("/libraries", json.object().put("name", name).finish()).int_at("id")
  manuscript = json.object().put("library_id", library).put("shelfmark", "{name} 214").finish()
  Study {
    path: "/manuscripts/{historian().post("/manuscripts", manuscript).int_at("id")}",
    librarian: add_account("{name} librarian", "librarian", library),
    assistant: add_account("{name} assistant", "assistant"),
  }
}

// The leaves are written as for `sample.bound_as`, and the library uses the pencil numbers.
pub fn Study.enter_table(self, words: Str) {
  leaves = sample.bound_as(words).leaves
  @enter_leaves("pencil", json.encode(leaves))
}

// This is for a table that has other numberings. The leaves are a list in JSON.
pub fn Study.enter_leaves(self, library_numbering: Str, leaves: Str) {
  body = "\{\"library_numbering\":\"{library_numbering}\",\"leaves\":{leaves}}"
  expect @librarian.put("{@path}/table", body).status() == 204
}

// The code of a reply that has to be a 409.
pub fn refusal(reply: Reply) -> Text {
  expect reply.status() == 409
  reply.text_at("code")
}

fn ids_at(reply: Reply, field: Str) -> List<Int> {
  List.filled_by(reply.int_at("{field}.size"), at => reply.int_at("{field}.{at}"))
}

data SentPassage is json.Json { title: Text, ranges: List<Text> }

// Each passage is its ranges, with spaces between them.
pub fn order_of(reference: Str, passages: [Str], numbering: Str = "catalog") -> Text {
  sent = passages.map(ranges => {
    title = "{reference} {ranges.first_bytes(100)}"
    SentPassage { title, ranges: ranges.words().map(word => "{word}") }
  })

  json.object()
    .put("reference", reference)
    .put("numbering", numbering)
    .put("passages", sent)
    .finish()
}

// Returns the passages' ids.
pub fn Study.order(self, reference: Str, passages: [Str], numbering: Str = "catalog") -> List<Int> {
  reply = historian().post("{@path}/orders", order_of(reference, passages, numbering))
  expect reply.status() == 201
  ids_at(reply, "passage_ids")
}

data SentImage is json.Json { file: Text, label: Text }

// Unless `files` names them, the files of D-1 are D-1-0.tif, D-1-1.tif and so on.
pub fn delivery_of(
  reference: Str,
  labels: [Str],
  numbering: Str? = "pencil",
  files: [Str] = [],
) -> Text {
  sent = List.filled_by(labels.size, at => {
    file: Text = if files.is_empty() { "{reference}-{at}.tif" } else { files[at] }
    SentImage { file, label: labels[at] }
  })

  json.object().put("reference", reference).put("numbering", numbering).put("images", sent).finish()
}

// Returns the images' ids.
pub fn Study.deliver(
  self,
  reference: Str,
  labels: [Str],
  numbering: Str? = "pencil",
  files: [Str] = [],
) -> List<Int> {
  sent = delivery_of(reference, labels, numbering, files)
  ids_at(@librarian.post("{@path}/deliveries", sent), "image_ids")
}

pub fn Study.mark_unreadable(self, id: Int) {
  expect @assistant.put("{@path}/images/{id}/unreadable", `{"reason":"blurred"}`).status() == 204
}

// One field of each item in a reply's list.
pub fn column(reply: Reply, list: Str, field: Str) -> List<Text> {
  List.filled_by(reply.int_at("{list}.size"), at => reply.text_at("{list}.{at}.{field}"))
}

pub fn Study.statuses(self) -> List<Text> {
  column(historian().get("{@path}/passages"), "items", "status")
}

// Answers the flag that's at this offset in the list of open flags, or of settled ones.
pub fn Study.settle(
  self,
  who: TestClient,
  positions: [Int],
  offset: Int = 0,
  is_settled: Bool = false,
) -> Reply {
  flags = who.get("{@path}/flags?offset={offset}&settled={is_settled}")
  answer = json.object().put("basis", flags.text_at("items.0.basis"))
  if flags.json_at("items.0").contains(`"image_id"`) {
    image = "{@path}/images/{flags.int_at("items.0.image_id")}"
    return who.put("{image}/settlement", answer.put("position", positions[0]).finish())
  }

  passage = "{@path}/passages/{flags.int_at("items.0.passage_id")}"
  number = flags.text_at("items.0.number")
  who.put("{passage}/settlements/{number}", answer.put("positions", positions).finish())
}

pub fn Study.draft(self) -> Reply { historian().get("{@path}/follow-up") }
pub fn Study.draft_wordings(self) -> List<Text> { column(@draft(), "sides", "wording") }

pub fn follow_up_of(reference: Str, basis: Str) -> Text {
  json.object()
    .put("reference", reference)
    .put("sent_on", "2027-01-08")
    .put("basis", basis)
    .finish()
}

// Records the draft as it is now.
pub fn Study.record(self, reference: Str) -> Reply {
  historian().post("{@path}/follow-ups", follow_up_of(reference, @draft().text_at("basis")))
}

pub fn bill_of(reference: Str, amount: Str, currency: Str = "EUR") -> Text {
  """
    \{"reference":"{reference}","issued_on":"2027-02-01","amount":{amount},"currency":"{currency}"}
    """
}

pub fn bill_for(follow_up_id: Int, reference: Str) -> Text {
  "{bill_of(reference, "40").trim_suffix("}")},\"follow_up_id\":{follow_up_id}}"
}

// ## For the tests of follow-ups

pub const five_leaves: Str = "/1 1/2 2/3 3 4/4"
pub const leaf_x: Str = "the recto of the 1st unnumbered leaf after 3 (the 4th leaf of the volume)"

// Passage 1 is the pencil 2r to 3v, and passage 2 is the recto of the leaf that has no pencil
// number. Only 2r is held, since the image of 2v is unreadable.
pub fn study_with_four_missing_sides() -> Study {
  study = Study("Hunt")
  study.enter_table(five_leaves)
  _ = study.order("March", ["1r-2v", "3r"])
  study.mark_unreadable(study.deliver("D-1", ["2r", "2v"], files: ["a.tif", "b.tif"])[1])
  study
}

// The list has to agree on how many of them are awaited.
pub fn states_in(study: Study, id: Int) -> List<Text> {
  found = column(historian().get("{study.path}/follow-ups/{id}"), "sides", "state")
  listed = historian().get("{study.path}/follow-ups")
  at = column(listed, "items", "id").find("{id}") else panic("it's listed")
  expect listed.int_at("items.{at}.awaited") == found.count(state => state == "awaited")
  found
}

// Each side as its position and face, its kind, and the id of any follow-up that it names.
pub fn drafted(study: Study) -> List<Text> {
  json.parse(study.draft().body).at("sides").items().map(side => {
    named = if side.at("follow_up_id").opt_int() is some(id) { " {id}" } else { "" }
    "{side.at("position").int()}{side.at("face").text()[..1]} {side.at("kind").text()}{named}"
  })
}

// What a follow-up shows, apart from its sides' states.
pub fn as_sent(study: Study, id: Int) -> List<Text> {
  kept = historian().get("{study.path}/follow-ups/{id}")
  ["position", "face", "wording", "kind"].flat_map(field => column(kept, "sides", field))
    + [kept.text_at("letter"), kept.text_at("numbering"), kept.json_at("counts")]
}

// The draft's letter without its blank lines, and with each heading cut short after its count.
pub fn outline(study: Study) -> List<Text> {
  study.draft()
    .text_at("letter")
    .lines()
    .filter(line => not line.is_empty())
    .map(line => "{line.cut_text(" of Hunt 214").0}")
}
