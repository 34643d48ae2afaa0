import keys
import server/scenarios
import ./scene {
  Study, as_sent, at_once, column, drafted, five_leaves, follow_up_of, historian, leaf_x, refusal,
  states_in, study_with_four_missing_sides, with_server,
}

with scenarios
with Keys, keys.KeyChecks = scene.test_keys()

test "the follow-up covers all orders, and is empty once the library has filled it" {
  with_server(() => {
    study = Study("Hunt")
    path = "{study.path}/follow-up"
    expect historian().get(path).text_at("code") == "no_table"

    study.enter_table("/1 1/2 3/3 2/4")
    _ = study.order("first", ["1r-2r"])
    _ = study.order("second", ["2r-3r"])
    study.mark_unreadable(study.deliver("first", ["1v-2r", "2v-3r", "3v-4r"])[2])
    draft = historian().get(path)
    expect draft.json_at("sides.0")
      == `{"position":4,"face":"recto","folio":"4r","wording":"4r","kind":"retake"}`
    expect draft.text_at("letter") == """
      Please photograph 1 side of Hunt 214. The numbers are those of your own numbering (pencil).

      - 4v

      Please retake 1 side of Hunt 214, as the images that we have can't be read. The numbers are those of your own numbering (pencil).

      - 4r: in place of first-2.tif, from delivery first

      """

    _ = study.deliver("second", ["4r", "4v"])
    filled = historian().get(path)
    expect filled.body.replace(filled.text_at("basis"), "")
      == `{"numbering":"pencil","sides":[],"basis":"","is_final":true,"flagged_passages":[],"flagged_images":[]}`
  })
}

test "a retake names the last entered image that shows its side, and never one that's flagged" {
  with_server(() => {
    study = Study("Hunt")
    study.enter_table("1/1 2/2")
    _ = study.order("first", ["1v-2r"])
    earlier = study.deliver("Z", ["1v", "2r"])
    later = study.deliver("A", ["1v-2r", "1v", "2v-1r"])
    for id in (earlier + later).reversed() { study.mark_unreadable(id) }
    expect historian().get("{study.path}/follow-up").text_at("letter").cut_text("\n\n").1 == """
      - 1v: in place of A-1.tif, from delivery A
      - 2r: in place of A-0.tif, from delivery A

      """
  })
}

test "a follow-up says which flags could still change it" {
  with_server(() => {
    study = Study("Hunt")
    study.enter_table("1/1 1/2 2/2")
    _ = study.order("first", ["2r", "1r"])
    study.mark_unreadable(study.deliver("first", ["1r", "2r", "2v"])[2])
    draft = historian().get("{study.path}/follow-up")
    expect draft.json_at("is_final") == "false" and draft.int_at("sides.size") == 1
    expect draft.json_at("flagged_passages") == "[2]" and draft.json_at("flagged_images") == "[2,3]"
  })
}

test "a follow-up that races a correction goes by the old table or the new, and never by a mix" {
  with_server(() => {
    study = Study("Hunt")
    study.enter_table("1/2")
    _ = study.order("first", ["1r"])
    sent = `{"library_numbering":"ink","leaves":[{"catalog":1,"ink":3}]}`
    _ = at_once(2, i => {
      if i == 0 {
        expect study.librarian.put("{study.path}/table", sent).status() == 204
      } else {
        expect study.draft_wordings() is ["2r"] | ["3r"]
      }
    })

    expect study.draft_wordings() == ["3r"]
  })
}

// ## After a follow-up has been sent

test "a letter of reminders orders nothing, and names the follow-up that did" {
  with_server(() => {
    study = study_with_four_missing_sides()
    (path, first) = ("{study.path}/follow-ups", study.draft().text_at("basis"))
    expect study.record("F-1").status() == 201
    expect drafted(study) == ["2v reminder 1", "3r reminder 1", "3v reminder 1", "4r reminder 1"]
    expect study.draft().text_at("letter") == """
      This is a reminder of 4 sides of Hunt 214. These are already on order, and aren't being ordered again. The numbers are those of your own numbering (pencil).

      - 2v-3v: see F-1, sent on 2027-01-08
      - {leaf_x}: see F-1, sent on 2027-01-08

      """

    expect refusal(historian().post(path, follow_up_of("F-2", first))) == "draft_changed"
    expect refusal(historian().post(path, follow_up_of(" f-1", first))) == "reference_taken"
    expect refusal(study.record(" f-1")) == "reference_taken"
  })
}

test "two follow-ups are followed until nothing is missing" {
  with_server(() => {
    study = study_with_four_missing_sides()
    expect study.record("F-1").status() == 201

    second = study.deliver("D-2", ["2v-3r", "3v"], files: ["c.tif", "d.tif"])
    expect states_in(study, 1) == ["received", "received", "received", "awaited"]
    study.mark_unreadable(second[0])
    expect states_in(study, 1) == ["unreadable", "unreadable", "received", "awaited"]
    expect drafted(study) == ["2v retake", "3r retake", "4r reminder 1"]
    expect study.draft()
      .text_at("letter")
      .contains("\n- 2v-3r: in place of c.tif, from delivery D-2\n")

    expect study.record("F-2").status() == 201
    expect historian().get("{study.path}/follow-ups/2").json_at("counts")
      == `{"new":0,"retake":2,"reminder":1}`
    expect drafted(study) == ["2v reminder 2", "3r reminder 2", "4r reminder 1"]
    expect states_in(study, 1) == ["unreadable", "unreadable", "received", "awaited"]

    // A leaf at the front moves the others, and the one that has no pencil number can't be found.
    sent = [1, 2].map(id => as_sent(study, id))
    study.enter_table("/ {five_leaves}")
    expect [1, 2].map(id => as_sent(study, id)) == sent
    expect states_in(study, 1) == ["unreadable", "unreadable", "received", "untraced"]
    expect states_in(study, 2) == ["awaited", "awaited", "untraced"]
    expect drafted(study) == ["3v reminder 2", "4r reminder 2", "5r new"]
    study.enter_table(five_leaves)
    expect states_in(study, 1)[3] == "awaited" and states_in(study, 2)[2] == "awaited"

    expect historian().delete("{study.path}/passages/2").status() == 204
    expect states_in(study, 1)[3] == "unwanted" and states_in(study, 2)[2] == "unwanted"
    _ = study.deliver("D-3", ["2v-3r"])
    expect states_in(study, 1) == ["received", "received", "received", "unwanted"]
    expect states_in(study, 2) == ["received", "received", "unwanted"]
    expect drafted(study).is_empty() and refusal(study.record("F-3")) == "nothing_missing"
  })
}

test "a side is still awaited after the library has renumbered, until its follow-up is removed" {
  with_server(() => {
    study = Study("Hunt")
    study.enter_table("/1 /2")
    _ = study.order("March", ["2r"], numbering: "pencil")
    expect study.record("F-1").status() == 201

    study.enter_leaves("ink", `[{"pencil":1,"ink":2},{"pencil":2,"ink":3}]`)
    kept = historian().get("{study.path}/follow-ups/1")
    expect kept.text_at("numbering") == "pencil" and kept.text_at("sides.0.folio") == "2r"
    expect states_in(study, 1) == ["awaited"]
    expect study.draft().text_at("numbering") == "ink" and study.draft_wordings() == ["3r"]
    expect drafted(study) == ["2r reminder 1"]

    expect historian().delete("{study.path}/follow-ups/1").status() == 204
    expect drafted(study) == ["2r new"]
  })
}

test "a side that's withdrawn and then ordered again is still awaited" {
  with_server(() => {
    study = Study("Hunt")
    study.enter_table("1/2 2/3")
    passage = study.order("March", ["1r"])[0]
    expect study.record("F-1").status() == 201
    expect historian().delete("{study.path}/passages/{passage}").status() == 204
    expect states_in(study, 1) == ["unwanted"]

    _ = study.order("April", ["2r"], numbering: "pencil")
    expect states_in(study, 1) == ["awaited"] and drafted(study) == ["1r reminder 1"]
  })
}

test "a marked image that fits no leaf makes a retake once a librarian corrects its label" {
  with_server(() => {
    study = Study("Hunt")
    study.enter_table("1/2 2/3")
    _ = study.order("March", ["1r"])
    study.mark_unreadable(study.deliver("D-1", ["9r"])[0])
    expect study.draft_wordings() == ["2r"] and drafted(study) == ["1r new"]
    expect study.draft().json_at("is_final") == "false"

    label = `{"numbering":"pencil","label":"2r"}`
    expect study.librarian.put("{study.path}/images/1/label", label).status() == 204
    expect study.draft_wordings() == ["2r"] and drafted(study) == ["1r retake"]
    expect study.draft().json_at("is_final") == "true"
  })
}

// ## Large drafts

// A scene counts a request's steps against its route's limit on CPU time.
test "a draft of 200 passages, each of 20 single sides, is recorded" {
  set_time_limit(120s)
  with_server(() => {
    study = Study("Hunt")
    study.enter_table(List.filled_by(2000, at => "/{at + 1}").join(" "))
    passages = List.filled_by(200, n => List.filled_by(20, at => "{n + at + 1}r").join(" "))
    _ = study.order("March", passages.map(ranges => ranges[..]), numbering: "pencil")
    expect study.draft().int_at("sides.size") == 219
    expect study.record("F-1").status() == 201
    expect column(study.draft(), "sides", "kind") == List<Text>.filled(219, "reminder")
  })
}

// A catalog number is on `repeats` leaves. Each passage but the last has 20 ranges, which begin
// `step` numbers apart and span `width` numbers each. The last leaves a side to record in any case.
test "a draft is recorded at the limits, whichever leaves its passages want, miss or doubt" {
  set_time_limit(240s)
  repeats = each(1, 2, 100)
  (first, step, width) = each((1, 1, 1), (1, 100, 1), (1, 100, 100), (20, 0, 100), (5000, 100, 100))
  with_server(() => {
    study = Study("Hunt")
    study.enter_table(List.filled_by(2000, at => "{at / repeats + 1}/{at + 1}").join(" "))
    ranges = List.filled_by(20, at => "{first + at * step}r-{first + at * step + width - 1}r")
    spelled = ranges.join(" ")
    _ = study.order("March", List.filled(199, spelled[..]))
    _ = study.order("April", ["2000v"], numbering: "pencil")
    expect study.record("F-1").status() == 201
  })
}
