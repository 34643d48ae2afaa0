import keys
import server/scenarios
import ./scene { Study, column, historian, with_server }

with scenarios
with Keys, keys.KeyChecks = scene.test_keys()

test "an ordered number that's on two leaves is flagged, with both of them" {
  with_server(() => {
    study = Study("Hunt")
    study.enter_table("1/1 2/2 2/3")
    _ = study.order("first", ["1r-2v"])
    flags = study.assistant.get("{study.path}/flags")
    expect flags.int_at("total") == 1 and flags.int_at("items.0.passage_id") == 1
    expect flags.text_at("items.0.cited") == "2" and flags.text_at("items.0.reason") == "ambiguous"
    expect flags.json_at("items.0.candidates")
      == `[{"position":2,"numbers":{"pencil":"2","catalog":"2"}},`
        + `{"position":3,"numbers":{"pencil":"3","catalog":"2"}}]`
  })
}

test "an image's flag says what's wrong with its label" {
  with_server(() => {
    study = Study("Hunt")
    study.enter_table("1/1 2/3 3/2 4/4 5/4")
    _ = study.deliver("first", ["1v-3r", "4r", "1v-2r", "4v-5r"])
    _ = study.deliver("unstated", ["1r", "2r"], numbering: none)
    flags = study.assistant.get("{study.path}/flags")
    expect column(flags, "items", "cited") == ["4r", "1v-2r", "4v-5r", "2r"]
    expect column(flags, "items", "reason")
      == ["ambiguous", "not_facing", "no_such_leaf", "ambiguous"]
  })
}

test "flags come fifty at a time" {
  with_server(() => {
    study = Study("Hunt")
    _ = study.order("first", ["1r-52v"])
    expect historian().get("{study.path}/flags").int_at("items.size") == 50
    expect column(historian().get("{study.path}/flags?offset=50"), "items", "cited") == ["51", "52"]
    expect historian().get("{study.path}/flags?offset=99").body == `{"total":52,"items":[]}`
    expect historian().get("{study.path}/flags?offset=-1").status() == 400
  })
}
