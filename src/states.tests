import keys
import server/scenarios
import ./scene {
  Study, as_sent, at_once, column, delivery_of, drafted, follow_up_of, historian, outline, refusal,
  states_in, study_with_four_missing_sides, with_server,
}

with scenarios
with Keys, keys.KeyChecks = scene.test_keys()

// ## Following a side

test "only an image that's entered after the follow-up makes a side unreadable" {
  with_server(() => {
    study = Study("Hunt")
    study.enter_table("1/1 2/2")
    _ = study.order("March", ["1r-1v"])
    earlier = study.deliver("D-1", ["2r"])[0]
    study.mark_unreadable(earlier)
    _ = study.deliver("D-2", ["2v"])
    expect study.record("F-1").status() == 201

    label = `{"numbering":"pencil","label":"1r"}`
    expect study.librarian.put("{study.path}/images/{earlier}/label", label).status() == 204
    expect study.librarian.delete("{study.path}/deliveries/2").status() == 204
    expect states_in(study, 1) == ["awaited", "awaited"]

    later = study.deliver("D-3", ["1r", "1v-9r"])
    expect states_in(study, 1) == ["received", "awaited"]
    for id in later { study.mark_unreadable(id) }
    expect states_in(study, 1) == ["unreadable", "awaited"]
    expect historian().delete("{study.path}/deliveries/3").status() == 204
    expect states_in(study, 1) == ["awaited", "awaited"]
  })
}

test "a side has the first state that fits" {
  with_server(() => {
    study = Study("Hunt")
    study.enter_table("1/1 2/2")
    passage = study.order("March", ["1r-2r"])[0]
    expect study.record("F-1").status() == 201
    study.mark_unreadable(study.deliver("D-1", ["1r", "1v", "2r"])[1])
    expect historian().delete("{study.path}/passages/{passage}").status() == 204
    study.enter_table("1/1 2")
    expect states_in(study, 1) == ["received", "unwanted", "untraced"]
  })
}

test "a side is untraced once another leaf has its number" {
  with_server(() => {
    study = Study("Hunt")
    study.enter_table("1/1 2/2")
    _ = study.order("March", ["2r"])
    expect study.record("F-1").status() == 201
    study.enter_table("1/2 2/2")
    expect states_in(study, 1) == ["untraced"]
    expect column(study.draft(), "sides", "position") == ["2"]
    expect column(study.draft(), "sides", "kind") == ["new"]
  })
}

test "a delivery that races a follow-up either stops it, or counts as entered after it" {
  set_time_limit(120s)
  with_server(() => {
    study = study_with_four_missing_sides()
    sent = follow_up_of("F-1", study.draft().text_at("basis"))
    replies = at_once(2, i => {
      if i == 0 { return historian().post("{study.path}/follow-ups", sent) }
      study.librarian.post("{study.path}/deliveries", delivery_of("D-2", ["2v"]))
    })

    study.mark_unreadable(replies[1].int_at("image_ids.0"))
    if replies[0].status() == 201 {
      expect states_in(study, replies[0].int_at("id"))
        == ["unreadable", "awaited", "awaited", "awaited"]
    } else {
      expect refusal(replies[0]) == "draft_changed"
    }
  })
}

// ## A reminder's state

// F-1 orders 2r, and F-2 reminds of it while its image, whose id is 1, is flagged.
fn study_with_a_flagged_answer() -> Study {
  study = Study("Hunt")
  study.enter_table("1/2 2/3")
  _ = study.order("March", ["2r"], numbering: "pencil")
  expect study.record("F-1").status() == 201
  expect study.deliver("D-1", ["2r"], numbering: none) == [1]
  expect study.draft().json_at("flagged_images") == "[1]" and drafted(study) == ["1r reminder 1"]
  expect study.record("F-2").status() == 201
  study
}

fn settle_as_unreadable(study: Study) {
  expect study.settle(study.assistant, [1]).status() == 204
  study.mark_unreadable(1)
}

test "a reminder doesn't hide a retake" {
  with_server(() => {
    study = study_with_a_flagged_answer()
    settle_as_unreadable(study)
    expect states_in(study, 1) == ["unreadable"] and states_in(study, 2) == ["unreadable"]
    expect drafted(study) == ["1r retake"]
    expect study.record("F-3").status() == 201
    expect drafted(study) == ["1r reminder 3"]
  })
}

test "a draft isn't final while a flagged, unreadable image may hide a retake" {
  with_server(() => {
    study = Study("Hunt")
    study.enter_table("1/2 2/3")
    _ = study.order("March", ["2r"], numbering: "pencil")
    expect study.record("F-1").status() == 201
    image = study.deliver("D-1", ["2r"], numbering: none, files: ["a.tif"])[0]
    study.mark_unreadable(image)
    expect drafted(study) == ["1r reminder 1"]
    expect study.draft().json_at("flagged_images") == "[{image}]"
    expect study.draft().json_at("is_final") == "false"
    expect study.record("F-2").status() == 201

    expect study.settle(study.assistant, [1]).status() == 204
    expect study.draft().json_at("is_final") == "true"
    expect outline(study) == ["Please retake 1 side", "- 2r: in place of a.tif, from delivery D-1"]
  })
}

test "each side of a follow-up goes by the one that it names, or else by its own" {
  with_server(() => {
    study = Study("Hunt")
    study.enter_table("1/1 2/2")
    _ = study.order("March", ["2r"])
    expect study.record("F-1").status() == 201
    between = study.deliver("D-1", ["9r", "9r", "9r"])
    _ = study.order("April", ["1v"])
    expect study.record("F-2").status() == 201
    _ = study.order("May", ["1r"])
    expect study.record("F-3").status() == 201
    expect drafted(study) == ["1r reminder 3", "1v reminder 2", "2r reminder 1"]

    for at, side in ["1r", "1v", "2r"] {
      label = json.object().put("numbering", "pencil").put("label", side).finish()
      expect study.librarian.put("{study.path}/images/{between[at]}/label", label).status() == 204
      study.mark_unreadable(between[at])
    }

    expect states_in(study, 3) == ["awaited", "awaited", "unreadable"]
    expect drafted(study) == ["1r reminder 3", "1v reminder 2", "2r retake"]
  })
}

test "a side is ordered again once the follow-up that its reminders name is removed" {
  with_server(() => {
    study = Study("Hunt")
    study.enter_table("1/2 2/3")
    _ = study.order("March", ["1r"])
    for n in 1..=3 { expect study.record("F-{n}").status() == 201 }
    sent = [2, 3].map(id => as_sent(study, id))
    expect historian().delete("{study.path}/follow-ups/1").status() == 204
    expect [2, 3].map(id => as_sent(study, id)) == sent
    expect states_in(study, 2) == ["unordered"] and states_in(study, 3) == ["unordered"]
    expect drafted(study) == ["1r new"]

    expect study.record("F-4").status() == 201
    expect drafted(study) == ["1r reminder 4"] and states_in(study, 2) == ["unordered"]
  })
}

test "a reminder of a removed follow-up is unordered, until an image comes after it" {
  with_server(() => {
    study = study_with_a_flagged_answer()
    expect historian().delete("{study.path}/follow-ups/1").status() == 204
    settle_as_unreadable(study)
    expect states_in(study, 2) == ["unordered"] and drafted(study) == ["1r retake"]

    later = study.deliver("D-2", ["2r"])[0]
    expect states_in(study, 2) == ["received"]
    study.mark_unreadable(later)
    expect states_in(study, 2) == ["unreadable"] and drafted(study) == ["1r retake"]
  })
}

const in_pencil_and_ink: Str = `[{"catalog":1,"pencil":2,"ink":2},{"catalog":2,"pencil":3,"ink":3}]`
const in_ink_alone: Str = `[{"catalog":1,"ink":2},{"catalog":2,"ink":3}]`

test "a reminder of a reminder goes by that one alone, and so hides a retake until it's removed" {
  with_server(() => {
    study = Study("Hunt")
    study.enter_table("1/2 2/3")
    _ = study.order("March", ["1r"])
    expect study.record("F-1").status() == 201
    expect study.deliver("D-1", ["2r"], numbering: none) == [1]

    // The library takes up ink and then drops pencil, so F-1 is untraced and F-3 names F-2.
    for at, leaves in [in_pencil_and_ink, in_ink_alone] {
      study.enter_leaves("ink", leaves)
      expect drafted(study) == ["1r reminder {at + 1}"]
      expect study.record("F-{at + 2}").status() == 201
    }

    settle_as_unreadable(study)
    expect states_in(study, 2) == ["unreadable"] and drafted(study) == ["1r reminder 3"]
    expect historian().delete("{study.path}/follow-ups/3").status() == 204
    expect drafted(study) == ["1r retake"]
  })
}

test "a reminder of an unordered reminder is awaited, until that one is removed too" {
  with_server(() => {
    study = Study("Hunt")
    study.enter_table("1/2 2/3")
    _ = study.order("March", ["1r"])
    expect study.record("F-1").status() == 201
    study.enter_leaves("ink", in_pencil_and_ink)
    expect study.record("F-2").status() == 201
    study.enter_leaves("ink", in_ink_alone)
    expect study.record("F-3").status() == 201

    expect historian().delete("{study.path}/follow-ups/1").status() == 204
    expect states_in(study, 2) == ["unordered"] and states_in(study, 3) == ["awaited"]
    expect drafted(study) == ["1r reminder 3"]

    expect historian().delete("{study.path}/follow-ups/2").status() == 204
    expect states_in(study, 3) == ["unordered"] and drafted(study) == ["1r new"]
  })
}
