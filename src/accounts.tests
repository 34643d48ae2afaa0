import keys
import server/scenarios { anonymous }
import ./scene { historian, with_server }

with scenarios
with Keys, keys.KeyChecks = scene.test_keys()

test "only the historian hands out tokens, and a new token ends the last one" {
  with_server(() => {
    ann = scene.add_account("ann", "assistant")
    expect anonymous().post("/accounts/2/token", "").status() == 401
    expect ann.post("/accounts/2/token", "").status() == 403
    expect historian().post("/accounts/2/token", "").status() == 201
    expect ann.post("/accounts/2/token", "").status() == 401
  })
}

test "a librarian belongs to a library, and nobody else does" {
  with_server(() => {
    expect historian().post("/libraries", `{"name":"Bodleian"}`).int_at("id") == 1
    for body in [
      `{"name":"bo","role":"librarian"}`,
      `{"name":"bo","role":"librarian","library_id":2}`,
      `{"name":"bo","role":"assistant","library_id":1}`,
    ] {
      expect historian().post("/accounts", body).status() == 400
    }

    expect historian().get("/accounts").int_at("items.size") == 1
  })
}
