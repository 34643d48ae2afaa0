import keys
import server/scenarios
import ./scene { Study, at_once, historian, order_of, refusal, with_server }

with scenarios
with Keys, keys.KeyChecks = scene.test_keys()

test "the historian enters an order once, and the library can read it" {
  with_server(() => {
    study = Study("Hunt")
    (path, sent) = ("{study.path}/orders", order_of("first", ["12r-15v 40r"]))
    expect study.librarian.post(path, sent).status() == 403
    expect study.assistant.post(path, sent).status() == 403
    expect historian().post(path, sent).body == `{"id":1,"passage_ids":[1]}`
    expect historian().post(path, sent).text_at("code") == "reference_taken"
    expect study.librarian.get(path).json_at("items.0.passages")
      == `[{"id":1,"title":"first 12r-15v 40r","ranges":["12r-15v","40r"]}]`
  })
}

test "an order isn't entered again in another spelling" {
  with_server(() => {
    study = Study("Hunt")
    _ = study.order("March", ["1r-1v"])
    expect refusal(historian().post("{study.path}/orders", order_of(" MARCH", ["1r-1v"])))
      == "reference_taken"
  })
}

test "an order with one bad passage is refused whole" {
  with_server(() => {
    path = "{Study("Hunt").path}/orders"
    for bad in ["", "15v-12r", "12a-15b", "1r-2001r", "1r-2000v 2001r"] {
      expect historian().post(path, order_of("first", ["1r", bad])).status() == 400
    }

    expect historian().get(path).int_at("items.size") == 0
  })
}

test "an order is withdrawn with its last passage" {
  with_server(() => {
    study = Study("Hunt")
    for id in study.order("first", ["1r", "2r"]) {
      expect historian().get("{study.path}/orders").int_at("items.size") == 1
      expect historian().delete("{study.path}/passages/{id}").status() == 204
    }

    expect historian().get("{study.path}/orders").int_at("items.size") == 0
  })
}

test "two orders at once can't pass the limit on passages together" {
  with_server(() => {
    (path, passages) = ("{Study("Hunt").path}/orders", ["1r"; 101])
    statuses = at_once(2, i => historian().post(path, order_of("{i}", passages)).status())
    expect statuses.has(201) and statuses.has(409)
  })
}
