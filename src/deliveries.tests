import keys
import server/scenarios
import ./scene { Study, at_once, delivery_of, historian, refusal, with_server }

with scenarios
with Keys, keys.KeyChecks = scene.test_keys()

test "a librarian enters a delivery, corrects a label and takes the delivery back" {
  with_server(() => {
    study = Study("Hunt")
    _ = study.deliver("first", ["9r"])
    expect study.deliver("second", ["2r", "1v-2r"]) == [2, 3]

    label = `{"numbering":"catalog","label":"3v-7r"}`
    expect study.assistant.put("{study.path}/images/3/label", label).status() == 403
    expect study.librarian.put("{study.path}/images/3/label", label).status() == 204
    expect study.assistant.get("{study.path}/images?delivery_id=2").json_at("items.1")
      == `{"id":3,"delivery_id":2,"file":"second-1.tif","numbering":"catalog","label":"3v-7r"}`

    expect study.librarian.delete("{study.path}/deliveries/2").status() == 204
    expect study.assistant.get("{study.path}/images").int_at("items.size") == 1
  })
}

test "a delivery with one bad image is refused whole" {
  with_server(() => {
    study = Study("Hunt")
    path = "{study.path}/deliveries"
    for sent in [
      delivery_of("first", []),
      delivery_of("first", ["1r", "1r-1v"]),
      delivery_of("first", ["1r", "1v"], files: ["a.tif", "a.tif"]),
    ] {
      expect study.librarian.post(path, sent).status() == 400
    }

    expect study.librarian.get(path).int_at("items.size") == 0
  })
}

test "when two people enter one delivery at once, it's saved once" {
  with_server(() => {
    (study, sent) = (Study("Hunt"), delivery_of("first", ["1r"]))
    statuses = at_once(2, _ => study.librarian.post("{study.path}/deliveries", sent).status())
    expect statuses.has(201) and statuses.has(409)
    expect study.librarian.get("{study.path}/images").int_at("items.size") == 1
  })
}

test "a retry gets the first reply, even if that was lost" {
  set_time_limit(120s)
  with_server(() => {
    (study, sent) = (Study("Hunt"), delivery_of("first", ["1r", "1v"]))
    librarian = study.librarian.with_header("idempotency-key", "k")
    _ = simulate(only: [:lost_reply], () => librarian.post("{study.path}/deliveries", sent))
    expect librarian.post("{study.path}/deliveries", sent).status() == 201
    expect librarian.get("{study.path}/images").int_at("items.size") == 2
  })
}

test "an assistant marks an image unreadable, and the library can't clear the mark" {
  with_server(() => {
    study = Study("Hunt")
    image = "{study.path}/images/{study.deliver("first", ["1r"])[0]}"
    expect study.librarian.put("{image}/unreadable", `{"reason":"blurred"}`).status() == 403
    expect study.assistant.put("{image}/unreadable", `{"reason":"blurred"}`).status() == 204

    expect study.librarian.delete("{image}/unreadable").status() == 403
    expect study.librarian.put("{image}/label", `{"label":"1v"}`).status() == 204
    expect study.librarian.get("{study.path}/images").contains("blurred")

    expect study.assistant.delete("{image}/unreadable").status() == 204
    expect not study.librarian.get("{study.path}/images").contains("blurred")
  })
}

// One leaf is ordered. Delivery 1 has both of its sides, and the verso is marked unreadable.
fn study_with_a_marked_delivery() -> Study {
  study = Study("Hunt")
  study.enter_table("1/2 2/3")
  _ = study.order("March", ["1r-1v"])
  study.mark_unreadable(study.deliver("D-17", ["2r", "2v"], files: ["a.tif", "b.tif"])[1])
  study
}

test "a librarian can't remove a delivery that has a mark" {
  with_server(() => {
    study = study_with_a_marked_delivery()
    images = historian().get("{study.path}/images").body
    reply = study.librarian.delete("{study.path}/deliveries/1")
    expect refusal(reply) == "has_marks"
    expect reply.text_at("error")
      .contains("An assistant must lift the marks, or the historian remove the delivery.")

    expect historian().get("{study.path}/images").body == images
    expect study.statuses() == ["incomplete"] and study.draft_wordings() == ["2v"]

    expect study.assistant.delete("{study.path}/images/2/unreadable").status() == 204
    expect study.librarian.delete("{study.path}/deliveries/1").status() == 204
  })
}

test "a blurred image doesn't count by being entered again under a respelled reference" {
  with_server(() => {
    study = study_with_a_marked_delivery()
    sent = delivery_of("d-17 ", ["2r", "2v"], files: ["a.tif", "b.tif"])
    expect refusal(study.librarian.post("{study.path}/deliveries", sent)) == "reference_taken"
    expect study.statuses() == ["incomplete"]
  })
}

test "a retake under the same name counts, and the historian can remove a delivery with a mark" {
  with_server(() => {
    study = study_with_a_marked_delivery()
    path = "{study.path}/deliveries"
    sent = delivery_of("D-18", ["2v"], files: ["b.tif"])
    retake = study.librarian.post(path, sent)
    expect retake.status() == 201 and study.statuses() == ["complete"]

    expect study.librarian.delete("{path}/{retake.int_at("id")}").status() == 204
    expect study.statuses() == ["incomplete"]
    expect historian().delete("{path}/1").status() == 204
    expect study.draft_wordings() == ["2r", "2v"]
  })
}

test "another library can't tell whether a delivery has a mark" {
  with_server(() => {
    (oxford, leiden) = (study_with_a_marked_delivery(), Study("Or."))
    _ = oxford.deliver("D-18", ["2v"])
    for path in [oxford.path, leiden.path] {
      marked = leiden.librarian.delete("{path}/deliveries/1")
      unmarked = leiden.librarian.delete("{path}/deliveries/2")
      expect marked.status() == 404 and unmarked.status() == 404 and marked.body == unmarked.body
    }
  })
}

test "when a mark and a librarian's removal come at once, one of them is refused" {
  set_time_limit(120s)
  with_server(() => {
    study = Study("Hunt")
    image = "{study.path}/images/{study.deliver("first", ["1r"])[0]}"
    statuses = at_once(2, i => {
      if i == 0 {
        return study.assistant.put("{image}/unreadable", `{"reason":"torn"}`).status()
      }

      study.librarian.delete("{study.path}/deliveries/1").status()
    })

    images = historian().get("{study.path}/images")
    if statuses[0] == 204 {
      expect statuses[1] == 409 and images.text_at("items.0.unreadable_because") == "torn"
    } else {
      expect statuses == [404, 204] and images.int_at("items.size") == 0
    }
  })
}
