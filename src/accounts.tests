import keys
import server/scenarios { anonymous }
import ./scene { historian, with_server, with_token }

with scenarios
with Keys, keys.KeyChecks = scene.test_keys()

test "only the historian hands out tokens, and a new token ends the last one" {
  with_server(() => {
    ann = scene.add_account("ann", "assistant")
    expect anonymous().post("/accounts/2/token", "").status() == 401
    expect ann.post("/accounts/2/token", "").status() == 403
    expect historian().post("/accounts/2/token", "").status() == 201
    expect ann.post("/accounts/2/token", "").status() == 401
  })
}

test "a repeated request for a token issues a new one, whatever its idempotency key" {
  with_server(() => {
    _ = scene.add_account("ann", "assistant")
    retrying = historian().with_header("idempotency-key", "k")
    replies = List.filled_by(2, _ => retrying.post("/accounts/2/token", ""))
    expect replies.map(reply => reply.status()) == [201, 201]
    expect with_token("first", replies[0].text_at("token")).get("/manuscripts").status() == 401
    expect with_token("second", replies[1].text_at("token")).get("/manuscripts").status() == 200
  })
}

test "a token that's issued for account 1 works beside ADMIN_TOKEN" {
  with_server(() => {
    issued = with_token("issued", historian().post("/accounts/1/token", "").text_at("token"))
    for who in [issued, historian()] { expect who.get("/accounts").status() == 200 }
  })
}

test "a librarian belongs to a library, and nobody else does" {
  with_server(() => {
    expect historian().post("/libraries", `{"name":"Bodleian"}`).int_at("id") == 1
    for body in [
      `{"name":"bo","role":"librarian"}`,
      `{"name":"bo","role":"librarian","library_id":2}`,
      `{"name":"bo","role":"assistant","library_id":1}`,
    ] {
      expect historian().post("/accounts", body).status() == 400
    }

    expect historian().get("/accounts").int_at("items.size") == 1
  })
}
