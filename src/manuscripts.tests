import keys
import server/scenarios
import ./scene { Study, historian, with_server }

with scenarios
with Keys, keys.KeyChecks = scene.test_keys()

test "a library has a name of its own, on one line" {
  with_server(() => {
    expect historian().post("/libraries", `{"name":"Bodleian"}`).status() == 201
    expect historian().post("/libraries", `{"name":"Bodleian"}`).text_at("code") == "name_taken"
    expect historian().post("/libraries", `{"name":"Bod\nleian"}`).status() == 400
    expect historian().get("/libraries").json_at("items") == `[{"id":1,"name":"Bodleian"}]`
  })
}

test "a manuscript is added once, to a library that exists" {
  with_server(() => {
    _ = Study("Hunt")
    expect historian().post("/manuscripts", `{"library_id":1,"shelfmark":"Hunt 214"}`).status()
      == 409
    expect historian().post("/manuscripts", `{"library_id":2,"shelfmark":"Or. 14"}`).status() == 400
  })
}

// The proof about the letter's lines relies on this.
test "a shelfmark is one line" {
  with_server(() => {
    _ = Study("Hunt")
    for line_break in [`\n`, `\u2028`] {
      sent = `{"library_id":1,"shelfmark":"Hunt 1` + line_break + `- 9r"}`
      expect historian().post("/manuscripts", sent).text_at("field") == "shelfmark"
    }
  })
}

test "a librarian sees only their library's manuscripts, and an assistant sees all" {
  with_server(() => {
    (oxford, leiden) = (Study("Hunt"), Study("Or."))
    expect oxford.librarian.get("/manuscripts").int_at("items.size") == 1
    expect oxford.librarian.get(oxford.path).text_at("shelfmark") == "Hunt 214"
    expect oxford.librarian.get(leiden.path).status() == 404
    expect oxford.assistant.get("/manuscripts").int_at("items.size") == 2
  })
}
