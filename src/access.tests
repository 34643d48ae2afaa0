import json
import server/access_test { Customer }
import server/request_search
import server/scenarios { TestClient, anonymous }
import server/test_db
import server/two_worlds
import ./scene { Study, bill_for, bill_of, delivery_of, historian, with_server }

with scenarios
with Keys, keys.KeyChecks = scene.test_keys()

fn set_up_library(name: Str) -> Customer {
  study = Study(name)

  // The test copies this table. It would take a small number for an id, and it makes up more leaves
  // from a leaf's first numbering, so that has to be the library's.
  leaves = [101, 102, 102].map(n => json.object().put("pencil", n).put("catalog", n).finish())
  sent = `{"library_numbering":"pencil","leaves":[` + leaves.join(",") + "]}"
  expect study.librarian.put("{study.path}/table", sent).status() == 204

  // The librarian can't remove the delivery below, since it has a mark.
  mistake = study.librarian.post("{study.path}/deliveries", delivery_of("{name} mistake", ["101r"]))
  expect study.librarian.delete("{study.path}/deliveries/{mistake.int_at("id")}").status() == 204

  passage = study.order(name, ["101r-102v", "102r"])[0]
  study.mark_unreadable(study.deliver(name, ["101r", "102r", "102v"])[0])
  for who in [study.assistant, study.assistant, study.librarian] {
    expect study.settle(who, [2]).status() == 204
  }

  expect study.assistant.delete("{study.path}/passages/{passage}/settlements/102").status() == 204

  // A bill names the first follow-up, so only the second can be removed.
  billed = bill_for(study.record("{name} follow-up").int_at("id"), "{name} retakes")
  expect study.librarian.post("{study.path}/bills", billed).status() == 201
  reminder = study.record("{name} reminder").int_at("id")
  expect historian().delete("{study.path}/follow-ups/{reminder}").status() == 204

  expect study.librarian.post("{study.path}/bills", bill_of("{name} invoice", "40")).status() == 201
  next = study.librarian.get("{study.path}/images?limit=1").text_at("next")
  expect study.librarian.get("{study.path}/images?after={next.percent_encode()}").status() == 200
  Customer {
    people: [study.librarian],
    staff: [historian(), scene.add_account("{name} colleague", "historian"), study.assistant],
    staff_only: [
      "/accounts/*",
      "/libraries",
      "POST /manuscripts",
      "POST /manuscripts/:manuscript/orders",
      "PUT DELETE /manuscripts/:manuscript/passages/*",
      "POST DELETE /manuscripts/:manuscript/follow-ups/*",
      "/manuscripts/:manuscript/images/:id/unreadable",
    ],
    refused: [
      (study.assistant, "/accounts/*"),
      (study.assistant, "/manuscripts/:manuscript/bills/*"),
      (
        study.assistant,
        "POST PUT DELETE /* except /manuscripts/:manuscript/images/:id/unreadable"
          + " /manuscripts/:manuscript/images/:id/settlement"
          + " /manuscripts/:manuscript/passages/:id/settlements/:number",
      ),
    ],
    never_changes: [
      (
        [study.librarian],
        "select id, unreadable_because from image where unreadable_because is not null",
      ),
      ([study.librarian, study.assistant], "select * from follow_up"),
    ],
    never_sees: [([study.assistant], "select reference from bill")],
  }
}

// This finds each route by itself, including any that's added later.
test "each route keeps libraries apart, and each role to its own jobs" {
  set_time_limit(5m)
  access_test.run(with_server, set_up_library, read_rows: test_db.rows)
}

test "a librarian can't replace another library's numbering table" {
  with_server(() => {
    (oxford, leiden) = (Study("Hunt"), Study("Or."))
    oxford.enter_table("1/1 2/2")
    sent = `{"library_numbering":"ink","leaves":[{"ink":1}]}`
    expect leiden.librarian.put("{oxford.path}/table", sent).status() == 404
    expect leiden.librarian.put("{leiden.path}/table", sent).status() == 204

    kept = historian().get("{oxford.path}/table")
    expect kept.int_at("leaves.size") == 2 and kept.text_at("library_numbering") == "pencil"
  })
}

test "no sequence of requests gets a 500" (seed: request_search.Seed) {
  set_time_limit(5m)
  request_search.run(with_server, seed, set_up_library, requests: 100)
}

// ## What a count, an order or a refusal could give away

// These are the writes that two_worlds can't make up. It compares their replies itself.
fn try_writes(who: TestClient, path: Str) {
  _ = who.post("{path}/deliveries", delivery_of("March", ["1r"]))
  _ = who.post("{path}/bills", bill_of("March", "40"))
  _ = who.post("{path}/bills", bill_for(1, "April"))
  _ = who.delete("{path}/follow-ups/1")
  _ = who.put("{path}/images/1/label", `{"label":"1v"}`)
  _ = who.put("{path}/passages/1/settlements/1", `{"basis":"","positions":[]}`)
}

test "a librarian can't tell that another library has a manuscript" {
  set_time_limit(5m)
  two_worlds.run(with_server, worlds => {
    (oxford, leiden) = (Study("Hunt"), Study("Or."))
    leiden.enter_table("1/1 2/2")
    library_id = historian().get(oxford.path).int_at("library_id")
    sent = json.object().put("library_id", library_id).put("shelfmark", "Marsh 667").finish()
    added = worlds.secretly(
      owner: oxford.librarian,
      outsiders: [leiden.librarian, anonymous()],
      () => historian().post("/manuscripts", sent),
    )

    path = "/manuscripts/{added.int_at("id")}"
    worlds.also_get(["/manuscripts?limit=1", "/manuscripts?after=1", path])
    for each in [path, leiden.path] { try_writes(leiden.librarian, each) }
  })
}

// Ids are counted across libraries, so both worlds enter the same number of rows.
test "a librarian can't tell what another library has delivered" {
  set_time_limit(5m)
  two_worlds.run(with_server, worlds => {
    (oxford, leiden) = (Study("Hunt"), Study("Or."))
    for study in [oxford, leiden] {
      study.enter_table("1/1 2/2")
      _ = study.order("first", ["1r-2v"])
    }

    path = "{oxford.path}/deliveries"
    _ = worlds.secretly_either(
      owner: oxford.librarian,
      outsiders: [leiden.librarian],
      () => oxford.librarian.post(path, delivery_of("March", ["1v-2r"])),
      () => oxford.librarian.post(path, delivery_of("April", ["9r"])),
    )

    for study in [oxford, leiden] { try_writes(leiden.librarian, study.path) }
  })
}

test "an assistant can't tell that a bill has been entered" {
  set_time_limit(5m)
  two_worlds.run(with_server, worlds => {
    study = Study("Hunt")
    study.enter_table("1/1")
    _ = study.order("first", ["1r"])
    follow_up = study.record("F-1").int_at("id")
    _ = worlds.secretly(
      owner: study.librarian,
      outsiders: [study.assistant],
      () => study.librarian.post("{study.path}/bills", bill_for(follow_up, "March")),
    )

    try_writes(study.assistant, study.path)
  })
}
