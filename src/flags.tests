import keys
import server/scenarios
import ./scene { Study, at_once, column, historian, with_server }

with scenarios
with Keys, keys.KeyChecks = scene.test_keys()

test "an ordered number that's on two leaves is flagged, with both of them" {
  with_server(() => {
    study = Study("Hunt")
    study.enter_table("1/1 2/2 2/3")
    _ = study.order("first", ["1r-2v"])
    flags = study.assistant.get("{study.path}/flags")
    expect flags.int_at("total") == 1 and flags.int_at("items.0.passage_id") == 1
    expect flags.text_at("items.0.cited") == "2" and flags.text_at("items.0.reason") == "ambiguous"
    expect flags.json_at("items.0.candidates")
      == `[{"position":2,"numbers":{"pencil":"2","catalog":"2"}},`
        + `{"position":3,"numbers":{"pencil":"3","catalog":"2"}}]`

    // Saved settlements depend on this staying the same.
    expect flags.text_at("items.0.basis") == "ee6361372cb7bf3bb5ab551dea1290f5"
  })
}

test "an image's flag says what's wrong with its label" {
  with_server(() => {
    study = Study("Hunt")
    study.enter_table("1/1 2/3 3/2 4/4 5/4")
    _ = study.deliver("first", ["1v-3r", "4r", "1v-2r", "4v-5r"])
    _ = study.deliver("unstated", ["1r", "2r"], numbering: none)
    flags = study.assistant.get("{study.path}/flags")
    expect column(flags, "items", "cited") == ["4r", "1v-2r", "4v-5r", "2r"]
    expect column(flags, "items", "reason")
      == ["ambiguous", "not_facing", "no_such_leaf", "ambiguous"]
  })
}

test "flags come fifty at a time" {
  with_server(() => {
    study = Study("Hunt")
    _ = study.order("first", ["1r-52v"])
    expect historian().get("{study.path}/flags").int_at("items.size") == 50
    expect column(historian().get("{study.path}/flags?offset=50"), "items", "cited") == ["51", "52"]
    expect historian().get("{study.path}/flags?offset=99").body == `{"total":52,"items":[]}`
    expect historian().get("{study.path}/flags?offset=-1").status() == 400
  })
}

test "settling an ordered number adds its leaf to the follow-up, for that passage alone" {
  with_server(() => {
    study = Study("Hunt")
    study.enter_table("1/1 2/2 2/3")
    _ = study.order("first", ["1v-2r", "2v"])
    expect study.settle(study.librarian, [3]).status() == 403
    expect study.settle(study.assistant, [1]).status() == 400
    expect study.settle(study.assistant, [3, 3]).status() == 400
    expect study.draft_wordings() == ["1v"]

    expect study.settle(study.assistant, [3]).status() == 204
    expect study.draft_wordings() == ["1v", "3r"] and study.statuses() == ["incomplete", "flagged"]
    settled = historian().get("{study.path}/flags?settled=true")
    expect settled.int_at("total") == 1 and settled.int_at("items.0.settlement.settled_by") == 3

    expect historian().delete("{study.path}/passages/1/settlements/2").status() == 204
    expect study.statuses() == ["flagged", "flagged"]
  })
}

test "a number is settled as skipped only until its leaf turns up" {
  with_server(() => {
    study = Study("Hunt")
    study.enter_table("1/1 3/2")
    _ = study.order("first", ["1v-3r"])
    _ = study.deliver("first", ["1v-2r"])
    expect historian().get("{study.path}/flags").text_at("items.0.basis")
      == "9bdb81279d587fd1f94d96d33c3f0bec"
    expect study.settle(historian(), []).status() == 204 and study.statuses() == ["complete"]

    study.enter_table("1/1 3/2 2/3")
    expect study.draft_wordings() == ["3r", "3v"]
    study.enter_table("1/1 3/2 2/3 2/4")
    expect study.statuses() == ["flagged"]
  })
}

test "a number whose leaf is lost is settled as none of the other treatises' leaves" {
  with_server(() => {
    study = Study("Hunt")
    treatises = "1/1 3/2 1/3 2/4 3/5 1/6 2/7"
    study.enter_table(treatises)
    _ = study.order("first", ["1r-3v"])
    expect study.settle(study.assistant, [1]).status() == 204
    expect study.settle(study.assistant, [2], offset: 1).status() == 204
    expect study.settle(study.assistant, []).status() == 204

    draft = study.draft()
    expect draft.json_at("is_final") == "true" and draft.int_at("sides.size") == 4
    expect draft.text_at("letter").ends_with("\n\n- 1r-2v\n")
    _ = study.deliver("first", ["1r", "1v-2r", "2v"])
    expect study.statuses() == ["complete"]
    expect historian().get("{study.path}/passages").int_at("items.0.sides_held") == 4

    _ = study.order("second", ["2r"])
    expect study.statuses() == ["complete", "flagged"]
    expect study.settle(study.assistant, []).status() == 204
    expect study.statuses() == ["complete", "empty"]

    // Nobody has said that it isn't this leaf.
    study.enter_table("{treatises} 2/8")
    listed = historian().get("{study.path}/passages")
    expect study.statuses() == ["flagged", "flagged"]
    for at in 0..2 { expect listed.json_at("items.{at}.unsettled") == `["2"]` }
  })
}

test "a lost leaf is flagged if each treatise has a numbering of its own" {
  with_server(() => {
    study = Study("Hunt")
    study.enter_leaves(
      "pencil",
      `[{"pencil":1,"catalog-1":1},{"pencil":2,"catalog-1":3},`
        + `{"pencil":3,"catalog-2":1},{"pencil":4,"catalog-2":2},{"pencil":5,"catalog-2":3}]`,
    )
    _ = study.order("first", ["1r-3v"], numbering: "catalog-1")

    flags = historian().get("{study.path}/flags")
    expect column(flags, "items", "number") == ["2"]
    expect column(flags, "items", "reason") == ["no_such_leaf"]
    expect study.draft().json_at("is_final") == "false"
    expect study.draft().text_at("letter").ends_with("\n\n- 1r-2v\n")
  })
}

test "a librarian can replace an assistant's settlement of an image" {
  with_server(() => {
    study = Study("Hunt")
    study.enter_table("1/2 2/3")
    _ = study.order("first", ["1r"])
    _ = study.deliver("first", ["2r"], numbering: none)
    expect study.settle(study.assistant, [2]).status() == 204 and study.statuses() == ["incomplete"]
    expect study.settle(study.librarian, [1], is_settled: true).status() == 204
    expect study.statuses() == ["complete"]
  })
}

test "an image can't be settled as no leaf" {
  with_server(() => {
    study = Study("Hunt")
    study.enter_table("1/7 2/7")
    _ = study.deliver("first", ["7r", "9r"])
    flags = historian().get("{study.path}/flags")
    for at, basis in column(flags, "items", "basis") {
      for rest in ["", `,"position":null`, `,"positions":[]`] {
        answer = "\{\"basis\":\"{basis}\"{rest}}"
        expect historian().put("{study.path}/images/{at + 1}/settlement", answer).status() == 400
      }
    }

    expect historian().get("{study.path}/flags").int_at("total") == 2
  })
}

test "a number can't be settled as skipped before the table has its numbering" {
  with_server(() => {
    study = Study("Hunt")
    _ = study.order("first", ["1r-3v"])
    _ = study.deliver("first", ["1r", "1v", "3r", "3v"])
    expect study.settle(study.assistant, [], offset: 1).status() == 409

    // The library enters its own numbers first, and the catalog's later.
    study.enter_table("/1 /2 /3")
    early = historian().get("{study.path}/flags?offset=1").text_at("items.0.basis")
    expect study.settle(study.assistant, [], offset: 1).text_at("code") == "no_table"

    study.enter_table("1/1 /2 3/3")
    late_answer = json.object().put("basis", early).put("positions", List<Int>()).finish()
    expect study.assistant.put("{study.path}/passages/1/settlements/2", late_answer).text_at("code")
      == "flag_changed"
    expect study.statuses() == ["flagged"]
    expect study.settle(study.assistant, []).status() == 204 and study.statuses() == ["complete"]
  })
}

test "a settlement lapses if its leaves or its label change, and outlasts other corrections" {
  with_server(() => {
    study = Study("Hunt")
    study.enter_table("1/7 2/7")
    _ = study.order("first", ["1r", "2r"])
    _ = study.deliver("first", ["7r"])
    expect study.settle(study.librarian, [2]).status() == 204
    study.enter_table("1/7 2/7 3/8")
    expect study.statuses() == ["incomplete", "complete"]

    // In each of these, the chosen position has become the other leaf's.
    for corrected in ["/ 1/7 2/7", "2/7 1/7"] {
      study.enter_table(corrected)
      expect study.statuses() == ["incomplete", "incomplete"]
    }

    expect study.settle(study.librarian, [1]).status() == 204
    _ = study.librarian.put("{study.path}/images/1/label", `{"numbering":"pencil","label":"7v"}`)
    expect column(historian().get("{study.path}/flags"), "items", "cited") == ["7v"]
  })
}

test "a two-page image's settlement lapses if its recto's leaf changes" {
  with_server(() => {
    study = Study("Hunt")
    study.enter_table("1/7 2/8 3/7 4/8")
    _ = study.order("first", ["2r", "4r"])
    _ = study.deliver("first", ["7v-8r"])
    flag = historian().get("{study.path}/flags")
    expect study.settle(study.assistant, [1]).status() == 204
    expect study.statuses() == ["complete", "incomplete"]

    // The versos' leaves are as they were, but nobody has said that it shows the catalog's 4.
    study.enter_table("1/7 4/8 3/7 2/8")
    expect study.statuses() == ["incomplete", "incomplete"]

    expect flag.json_at("items.0.candidates.0")
      == `{"position":1,"numbers":{"pencil":"7","catalog":"1"},`
        + `"facing":{"pencil":"8","catalog":"2"}}`
    expect flag.text_at("items.0.basis") == "94d3fb9167b434991910beef1894e938"
  })
}

test "an answer that races a correction never lands on the other leaf" {
  with_server(() => {
    study = Study("Hunt")
    study.enter_table("1/7 2/7")
    _ = study.order("first", ["1r"])
    _ = study.deliver("first", ["7r"])
    basis = historian().get("{study.path}/flags").text_at("items.0.basis")
    answer = json.object().put("basis", basis).put("position", 2).finish()
    path = "{study.path}/images/1/settlement"
    _ = at_once(2, i => {
      if i == 0 { _ = study.assistant.put(path, answer) } else { study.enter_table("/ 1/7 2/7") }
    })

    expect study.statuses() == ["incomplete"]
    expect study.assistant.put(path, answer).text_at("code") == "flag_changed"
  })
}
