import keys
import server/scenarios
import ./scene {
  Study, at_once, column, follow_up_of, historian, leaf_x, refusal, study_with_four_missing_sides,
  with_server,
}

with scenarios
with Keys, keys.KeyChecks = scene.test_keys()

test "the historian records the draft, and whoever sees the manuscript reads that very letter" {
  with_server(() => {
    study = study_with_four_missing_sides()
    (path, draft) = ("{study.path}/follow-ups", study.draft())
    expect column(draft, "sides", "wording") == ["2v", "3r", "3v", leaf_x]
    expect column(draft, "sides", "kind") == ["retake", "new", "new", "new"]
    expect draft.text_at("letter") == """
      Please photograph 3 sides of Hunt 214. The numbers are those of your own numbering (pencil).

      - 3r-3v
      - {leaf_x}

      Please retake 1 side of Hunt 214, as the images that we have can't be read. The numbers are those of your own numbering (pencil).

      - 2v: in place of b.tif, from delivery D-1

      """

    sent = follow_up_of("F-1", draft.text_at("basis"))
    for who in [study.assistant, study.librarian] { expect who.post(path, sent).status() == 403 }
    recorded = historian().post(path, sent)
    expect recorded.status() == 201 and recorded.body == `{"id":1}`

    for who in [historian(), study.assistant, study.librarian] {
      expect who.get(path).json_at("items")
        == `[{"id":1,"reference":"F-1","sent_on":"2027-01-08","counts":{"new":3,"retake":1,"reminder":0},"awaited":4}]`
      kept = who.get("{path}/1")
      expect kept.text_at("letter") == draft.text_at("letter")
      expect kept.text_at("numbering") == "pencil" and kept.text_at("reference") == "F-1"
      expect kept.json_at("sides") == draft.json_at("sides").replace("}", `,"state":"awaited"}`)
    }

    leiden = Study("Or.")
    for hidden in [path, "{path}/1", "{leiden.path}/follow-ups/1"] {
      expect leiden.librarian.get(hidden).status() == 404
    }

    for who in [study.assistant, study.librarian] { expect who.delete("{path}/1").status() == 403 }
    expect historian().delete("{leiden.path}/follow-ups/1").status() == 404
    expect historian().delete("{path}/1").status() == 204
    expect historian().get("{path}/1").status() == 404
  })
}

test "the refusals come in their order, and a manuscript has at most 50 follow-ups" {
  set_time_limit(120s)
  with_server(() => {
    study = Study("Hunt")
    path = "{study.path}/follow-ups"
    expect refusal(historian().post(path, follow_up_of("F-1", "stale"))) == "no_table"

    study.enter_table("1/1")
    passage = study.order("March", ["1r"])[0]
    for n in 1..=50 { expect study.record("F-{n}").status() == 201 }
    expect refusal(historian().post(path, follow_up_of(" f-1", "stale"))) == "reference_taken"
    expect refusal(historian().post(path, follow_up_of("F-51", "stale"))) == "draft_changed"
    expect refusal(study.record("F-51")) == "too_many"

    expect historian().delete("{study.path}/passages/{passage}").status() == 204
    expect refusal(historian().post(path, follow_up_of("F-51", "stale"))) == "draft_changed"
    expect refusal(study.record("F-51")) == "nothing_missing"

    _ = study.order("April", ["1v"])
    expect historian().delete("{path}/1").status() == 204
    expect study.record("F-1").status() == 201
    expect column(historian().get(path), "items", "id") == List.filled_by(50, at => "{at + 2}")
  })
}

test "a basis is stale if only the letter has changed, or only the sides" {
  with_server(() => {
    study = Study("Hunt")
    study.enter_table("1/1")
    _ = study.order("March", ["1r"])
    study.mark_unreadable(study.deliver("D-1", ["1r"])[0])

    first = study.draft()
    study.mark_unreadable(study.deliver("D-2", ["1r"])[0])
    second = study.draft()
    expect second.json_at("sides") == first.json_at("sides")
    study.enter_table("9 1/1")
    expect study.draft().text_at("letter") == second.text_at("letter")

    for stale in [first, second] {
      sent = follow_up_of("F-1", stale.text_at("basis"))
      expect refusal(historian().post("{study.path}/follow-ups", sent)) == "draft_changed"
    }
  })
}

test "a flag that changes neither doesn't stop the draft from being recorded" {
  with_server(() => {
    study = study_with_four_missing_sides()
    sent = follow_up_of("F-1", study.draft().text_at("basis"))
    _ = study.deliver("D-2", ["9r"])
    expect study.draft().json_at("is_final") == "false"
    expect historian().post("{study.path}/follow-ups", sent).status() == 201
  })
}

test "a follow-up that races a correction is saved as it was read, or refused" {
  set_time_limit(120s)
  with_server(() => {
    study = study_with_four_missing_sides()
    (path, draft) = ("{study.path}/follow-ups", study.draft())
    replies = at_once(2, i => {
      if i == 0 {
        return historian().post(path, follow_up_of("F-1", draft.text_at("basis")))
      }

      study.librarian.put(
        "{study.path}/table",
        `{"library_numbering":"ink","leaves":[{"catalog":1,"ink":3}]}`,
      )
    })

    expect replies[1].status() == 204
    if replies[0].status() == 201 {
      kept = historian().get("{path}/{replies[0].int_at("id")}")
      expect kept.text_at("letter") == draft.text_at("letter")
        and kept.text_at("numbering") == "pencil"
      expect column(kept, "sides", "position") == column(draft, "sides", "position")
    } else {
      expect refusal(replies[0]) == "draft_changed"
        and historian().get(path).json_at("items") == "[]"
    }
  })
}

test "when one draft is recorded twice at once, its sides are ordered once" {
  set_time_limit(120s)
  with_server(() => {
    study = study_with_four_missing_sides()
    (path, basis) = ("{study.path}/follow-ups", study.draft().text_at("basis"))
    replies = at_once(2, i => historian().post(path, follow_up_of("F-{i}", basis)))
    winner = replies.find_where(reply => reply.status() == 201) else panic("one is accepted")
    expect refusal(replies[1 - winner]) == "draft_changed"
    expect column(historian().get(path), "items", "reference") == ["F-{winner}"]
  })
}
