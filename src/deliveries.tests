import keys
import server/scenarios
import ./scene { Study, at_once, delivery_of, with_server }

with scenarios
with Keys, keys.KeyChecks = scene.test_keys()

test "a librarian enters a delivery, corrects a label and takes the delivery back" {
  with_server(() => {
    study = Study("Hunt")
    _ = study.deliver("first", ["9r"])
    expect study.deliver("second", ["2r", "1v-2r"]) == [2, 3]

    label = `{"numbering":"catalog","label":"3v-7r"}`
    expect study.assistant.put("{study.path}/images/3/label", label).status() == 403
    expect study.librarian.put("{study.path}/images/3/label", label).status() == 204
    expect study.assistant.get("{study.path}/images?delivery_id=2").json_at("items.1")
      == `{"id":3,"delivery_id":2,"file":"second-1.tif","numbering":"catalog","label":"3v-7r"}`

    expect study.librarian.delete("{study.path}/deliveries/2").status() == 204
    expect study.assistant.get("{study.path}/images").int_at("items.size") == 1
  })
}

test "a delivery with one bad image is refused whole" {
  with_server(() => {
    study = Study("Hunt")
    path = "{study.path}/deliveries"
    for sent in [
      delivery_of("first", []),
      delivery_of("first", ["1r", "1r-1v"]),
      delivery_of("first", ["1r", "1v"]).replace("first-1", "first-0"),
    ] {
      expect study.librarian.post(path, sent).status() == 400
    }

    expect study.librarian.get(path).int_at("items.size") == 0
  })
}

test "when two people enter one delivery at once, it's saved once" {
  with_server(() => {
    (study, sent) = (Study("Hunt"), delivery_of("first", ["1r"]))
    statuses = at_once(2, _ => study.librarian.post("{study.path}/deliveries", sent).status())
    expect statuses.has(201) and statuses.has(409)
    expect study.librarian.get("{study.path}/images").int_at("items.size") == 1
  })
}

test "a retry gets the first reply, even if that was lost" {
  set_time_limit(120s)
  with_server(() => {
    (study, sent) = (Study("Hunt"), delivery_of("first", ["1r", "1v"]))
    librarian = study.librarian.with_header("idempotency-key", "k")
    _ = simulate(only: [:lost_reply], () => librarian.post("{study.path}/deliveries", sent))
    expect librarian.post("{study.path}/deliveries", sent).status() == 201
    expect librarian.get("{study.path}/images").int_at("items.size") == 2
  })
}

test "an assistant marks an image unreadable, and the library can't clear the mark" {
  with_server(() => {
    study = Study("Hunt")
    image = "{study.path}/images/{study.deliver("first", ["1r"])[0]}"
    expect study.librarian.put("{image}/unreadable", `{"reason":"blurred"}`).status() == 403
    expect study.assistant.put("{image}/unreadable", `{"reason":"blurred"}`).status() == 204

    expect study.librarian.delete("{image}/unreadable").status() == 403
    expect study.librarian.put("{image}/label", `{"label":"1v"}`).status() == 204
    expect study.librarian.get("{study.path}/images").contains("blurred")

    expect study.assistant.delete("{image}/unreadable").status() == 204
    expect not study.librarian.get("{study.path}/images").contains("blurred")
  })
}
