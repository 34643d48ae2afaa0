import json
import keys
import sql
import server/scenarios
import ./scene {
  Study, at_once, bill_for, bill_of, column, delivery_of, follow_up_of, historian, refusal,
  with_older_data, with_server,
}

with scenarios
with Keys, keys.KeyChecks = scene.test_keys()

const five_leaves: Str = "/1 1/2 2/3 3 4/4"
const leaf_x: Str = "the recto of the 1st unnumbered leaf after 3 (the 4th leaf of the volume)"

// Passage 1 is the pencil 2r to 3v, and passage 2 is the recto of the leaf that has no pencil
// number. Only 2r is held, since the image of 2v is unreadable.
fn study_with_four_missing_sides() -> Study {
  study = Study("Hunt")
  study.enter_table(five_leaves)
  _ = study.order("March", ["1r-2v", "3r"])
  study.mark_unreadable(study.deliver("D-1", ["2r", "2v"], files: ["a.tif", "b.tif"])[1])
  study
}

// The list has to agree on how many of them are awaited.
fn states_in(study: Study, id: Int) -> List<Text> {
  found = column(historian().get("{study.path}/follow-ups/{id}"), "sides", "state")
  listed = historian().get("{study.path}/follow-ups")
  at = column(listed, "items", "id").find("{id}") else panic("it's listed")
  expect listed.int_at("items.{at}.awaited") == found.count(state => state == "awaited")
  found
}

test "the historian records the draft, and whoever sees the manuscript reads that very letter" {
  with_server(() => {
    study = study_with_four_missing_sides()
    (path, draft) = ("{study.path}/follow-ups", study.draft())
    expect column(draft, "sides", "wording") == ["2v", "3r", "3v", leaf_x]
    expect column(draft, "sides", "kind") == ["retake", "new", "new", "new"]
    expect draft.text_at("letter") == """
      Please photograph 3 sides of Hunt 214. The numbers are those of your own numbering (pencil).

      - 3r-3v
      - {leaf_x}

      Please retake 1 side of Hunt 214, as the images that we have can't be read. The numbers are those of your own numbering (pencil).

      - 2v: in place of b.tif, from delivery D-1

      """

    sent = follow_up_of("F-1", draft.text_at("basis"))
    for who in [study.assistant, study.librarian] { expect who.post(path, sent).status() == 403 }
    recorded = historian().post(path, sent)
    expect recorded.status() == 201 and recorded.body == `{"id":1}`

    for who in [historian(), study.assistant, study.librarian] {
      expect who.get(path).json_at("items")
        == `[{"id":1,"reference":"F-1","sent_on":"2027-01-08","counts":{"new":3,"retake":1,"reminder":0},"awaited":4}]`
      kept = who.get("{path}/1")
      expect kept.text_at("letter") == draft.text_at("letter")
      expect kept.text_at("numbering") == "pencil" and kept.text_at("reference") == "F-1"
      expect kept.json_at("sides") == draft.json_at("sides").replace("}", `,"state":"awaited"}`)
    }

    leiden = Study("Or.")
    for hidden in [path, "{path}/1", "{leiden.path}/follow-ups/1"] {
      expect leiden.librarian.get(hidden).status() == 404
    }

    for who in [study.assistant, study.librarian] { expect who.delete("{path}/1").status() == 403 }
    expect historian().delete("{leiden.path}/follow-ups/1").status() == 404
    expect historian().delete("{path}/1").status() == 204
    expect historian().get("{path}/1").status() == 404
  })
}

test "the refusals come in their order, and a manuscript has at most 50 follow-ups" {
  set_time_limit(120s)
  with_server(() => {
    study = Study("Hunt")
    path = "{study.path}/follow-ups"
    expect refusal(historian().post(path, follow_up_of("F-1", "stale"))) == "no_table"

    study.enter_table("1/1")
    passage = study.order("March", ["1r"])[0]
    for n in 1..=50 { expect study.record("F-{n}").status() == 201 }
    expect refusal(historian().post(path, follow_up_of(" f-1", "stale"))) == "reference_taken"
    expect refusal(historian().post(path, follow_up_of("F-51", "stale"))) == "draft_changed"
    expect refusal(study.record("F-51")) == "too_many"

    expect historian().delete("{study.path}/passages/{passage}").status() == 204
    expect refusal(historian().post(path, follow_up_of("F-51", "stale"))) == "draft_changed"
    expect refusal(study.record("F-51")) == "nothing_missing"

    _ = study.order("April", ["1v"])
    expect historian().delete("{path}/1").status() == 204
    expect study.record("F-1").status() == 201
    expect column(historian().get(path), "items", "id") == List.filled_by(50, at => "{at + 2}")
  })
}

test "a basis is stale if only the letter has changed, or only the sides" {
  with_server(() => {
    study = Study("Hunt")
    study.enter_table("1/1")
    _ = study.order("March", ["1r"])
    study.mark_unreadable(study.deliver("D-1", ["1r"])[0])

    first = study.draft()
    study.mark_unreadable(study.deliver("D-2", ["1r"])[0])
    second = study.draft()
    expect second.json_at("sides") == first.json_at("sides")
    study.enter_table("9 1/1")
    expect study.draft().text_at("letter") == second.text_at("letter")

    for stale in [first, second] {
      sent = follow_up_of("F-1", stale.text_at("basis"))
      expect refusal(historian().post("{study.path}/follow-ups", sent)) == "draft_changed"
    }
  })
}

test "a flag that changes neither doesn't stop the draft from being recorded" {
  with_server(() => {
    study = study_with_four_missing_sides()
    sent = follow_up_of("F-1", study.draft().text_at("basis"))
    _ = study.deliver("D-2", ["9r"])
    expect study.draft().json_at("is_final") == "false"
    expect historian().post("{study.path}/follow-ups", sent).status() == 201
  })
}

test "a follow-up that races a correction is saved as it was read, or refused" {
  set_time_limit(120s)
  with_server(() => {
    study = study_with_four_missing_sides()
    (path, draft) = ("{study.path}/follow-ups", study.draft())
    replies = at_once(2, i => {
      if i == 0 {
        return historian().post(path, follow_up_of("F-1", draft.text_at("basis")))
      }

      study.librarian.put(
        "{study.path}/table",
        `{"library_numbering":"ink","leaves":[{"catalog":1,"ink":3}]}`,
      )
    })

    expect replies[1].status() == 204
    if replies[0].status() == 201 {
      kept = historian().get("{path}/{replies[0].int_at("id")}")
      expect kept.text_at("letter") == draft.text_at("letter")
        and kept.text_at("numbering") == "pencil"
      expect column(kept, "sides", "position") == column(draft, "sides", "position")
    } else {
      expect refusal(replies[0]) == "draft_changed"
        and historian().get(path).json_at("items") == "[]"
    }
  })
}

// ## Following a side

test "only an image that's entered after the follow-up makes a side unreadable" {
  with_server(() => {
    study = Study("Hunt")
    study.enter_table("1/1 2/2")
    _ = study.order("March", ["1r-1v"])
    earlier = study.deliver("D-1", ["2r"])[0]
    study.mark_unreadable(earlier)
    _ = study.deliver("D-2", ["2v"])
    expect study.record("F-1").status() == 201

    label = `{"numbering":"pencil","label":"1r"}`
    expect study.librarian.put("{study.path}/images/{earlier}/label", label).status() == 204
    expect study.librarian.delete("{study.path}/deliveries/2").status() == 204
    expect states_in(study, 1) == ["awaited", "awaited"]

    later = study.deliver("D-3", ["1r", "1v-9r"])
    expect states_in(study, 1) == ["received", "awaited"]
    for id in later { study.mark_unreadable(id) }
    expect states_in(study, 1) == ["unreadable", "awaited"]
    expect historian().delete("{study.path}/deliveries/3").status() == 204
    expect states_in(study, 1) == ["awaited", "awaited"]
  })
}

test "a side has the first state that fits" {
  with_server(() => {
    study = Study("Hunt")
    study.enter_table("1/1 2/2")
    passage = study.order("March", ["1r-2r"])[0]
    expect study.record("F-1").status() == 201
    study.mark_unreadable(study.deliver("D-1", ["1r", "1v", "2r"])[1])
    expect historian().delete("{study.path}/passages/{passage}").status() == 204
    study.enter_table("1/1 2")
    expect states_in(study, 1) == ["received", "unwanted", "untraced"]
  })
}

test "a side is untraced once another leaf has its number" {
  with_server(() => {
    study = Study("Hunt")
    study.enter_table("1/1 2/2")
    _ = study.order("March", ["2r"])
    expect study.record("F-1").status() == 201
    study.enter_table("1/2 2/2")
    expect states_in(study, 1) == ["untraced"]
    expect column(study.draft(), "sides", "position") == ["2"]
    expect column(study.draft(), "sides", "kind") == ["new"]
  })
}

test "a delivery that races a follow-up either stops it, or counts as entered after it" {
  set_time_limit(120s)
  with_server(() => {
    study = study_with_four_missing_sides()
    sent = follow_up_of("F-1", study.draft().text_at("basis"))
    replies = at_once(2, i => {
      if i == 0 { return historian().post("{study.path}/follow-ups", sent) }
      study.librarian.post("{study.path}/deliveries", delivery_of("D-2", ["2v"]))
    })

    study.mark_unreadable(replies[1].int_at("image_ids.0"))
    if replies[0].status() == 201 {
      expect states_in(study, replies[0].int_at("id"))
        == ["unreadable", "awaited", "awaited", "awaited"]
    } else {
      expect refusal(replies[0]) == "draft_changed"
    }
  })
}

// ## The next draft

// Each side as its position and face, its kind, and the id of any follow-up that it names.
fn drafted(study: Study) -> List<Text> {
  json.parse(study.draft().body).at("sides").items().map(side => {
    named = if side.at("follow_up_id").opt_int() is some(id) { " {id}" } else { "" }
    "{side.at("position").int()}{side.at("face").text()[..1]} {side.at("kind").text()}{named}"
  })
}

// What a follow-up shows, apart from its sides' states.
fn as_sent(study: Study, id: Int) -> List<Text> {
  kept = historian().get("{study.path}/follow-ups/{id}")
  ["position", "face", "wording", "kind"].flat_map(field => column(kept, "sides", field))
    + [kept.text_at("letter"), kept.text_at("numbering"), kept.json_at("counts")]
}

test "a letter of reminders orders nothing, and names the follow-up that did" {
  with_server(() => {
    study = study_with_four_missing_sides()
    (path, first) = ("{study.path}/follow-ups", study.draft().text_at("basis"))
    expect study.record("F-1").status() == 201
    expect drafted(study) == ["2v reminder 1", "3r reminder 1", "3v reminder 1", "4r reminder 1"]
    expect study.draft().text_at("letter") == """
      This is a reminder of 4 sides of Hunt 214. These are already on order, and aren't being ordered again. The numbers are those of your own numbering (pencil).

      - 2v-3v: see F-1, sent on 2027-01-08
      - {leaf_x}: see F-1, sent on 2027-01-08

      """

    expect refusal(historian().post(path, follow_up_of("F-2", first))) == "draft_changed"
    expect refusal(historian().post(path, follow_up_of(" f-1", first))) == "reference_taken"
    expect refusal(study.record(" f-1")) == "reference_taken"
  })
}

test "two follow-ups are followed until nothing is missing" {
  with_server(() => {
    study = study_with_four_missing_sides()
    expect study.record("F-1").status() == 201

    second = study.deliver("D-2", ["2v-3r", "3v"], files: ["c.tif", "d.tif"])
    expect states_in(study, 1) == ["received", "received", "received", "awaited"]
    study.mark_unreadable(second[0])
    expect states_in(study, 1) == ["unreadable", "unreadable", "received", "awaited"]
    expect drafted(study) == ["2v retake", "3r retake", "4r reminder 1"]
    expect study.draft()
      .text_at("letter")
      .contains("\n- 2v-3r: in place of c.tif, from delivery D-2\n")

    expect study.record("F-2").status() == 201
    expect historian().get("{study.path}/follow-ups/2").json_at("counts")
      == `{"new":0,"retake":2,"reminder":1}`
    expect drafted(study) == ["2v reminder 2", "3r reminder 2", "4r reminder 1"]
    expect states_in(study, 1) == ["unreadable", "unreadable", "received", "awaited"]

    // A leaf at the front moves the others, and the one that has no pencil number can't be found.
    sent = [1, 2].map(id => as_sent(study, id))
    study.enter_table("/ {five_leaves}")
    expect [1, 2].map(id => as_sent(study, id)) == sent
    expect states_in(study, 1) == ["unreadable", "unreadable", "received", "untraced"]
    expect states_in(study, 2) == ["awaited", "awaited", "untraced"]
    expect drafted(study) == ["3v reminder 2", "4r reminder 2", "5r new"]
    study.enter_table(five_leaves)
    expect states_in(study, 1)[3] == "awaited" and states_in(study, 2)[2] == "awaited"

    expect historian().delete("{study.path}/passages/2").status() == 204
    expect states_in(study, 1)[3] == "unwanted" and states_in(study, 2)[2] == "unwanted"
    _ = study.deliver("D-3", ["2v-3r"])
    expect states_in(study, 1) == ["received", "received", "received", "unwanted"]
    expect states_in(study, 2) == ["received", "received", "unwanted"]
    expect drafted(study).is_empty() and refusal(study.record("F-3")) == "nothing_missing"
  })
}

test "a side is still awaited after the library has renumbered, until its follow-up is removed" {
  with_server(() => {
    study = Study("Hunt")
    study.enter_table("/1 /2")
    _ = study.order("March", ["2r"], numbering: "pencil")
    expect study.record("F-1").status() == 201

    study.enter_leaves("ink", `[{"pencil":1,"ink":2},{"pencil":2,"ink":3}]`)
    kept = historian().get("{study.path}/follow-ups/1")
    expect kept.text_at("numbering") == "pencil" and kept.text_at("sides.0.folio") == "2r"
    expect states_in(study, 1) == ["awaited"]
    expect study.draft().text_at("numbering") == "ink" and study.draft_wordings() == ["3r"]
    expect drafted(study) == ["2r reminder 1"]

    expect historian().delete("{study.path}/follow-ups/1").status() == 204
    expect drafted(study) == ["2r new"]
  })
}

test "a side that's withdrawn and then ordered again is still awaited" {
  with_server(() => {
    study = Study("Hunt")
    study.enter_table("1/2 2/3")
    passage = study.order("March", ["1r"])[0]
    expect study.record("F-1").status() == 201
    expect historian().delete("{study.path}/passages/{passage}").status() == 204
    expect states_in(study, 1) == ["unwanted"]

    _ = study.order("April", ["2r"], numbering: "pencil")
    expect states_in(study, 1) == ["awaited"] and drafted(study) == ["1r reminder 1"]
  })
}

test "a marked image that fits no leaf makes a retake once a librarian corrects its label" {
  with_server(() => {
    study = Study("Hunt")
    study.enter_table("1/2 2/3")
    _ = study.order("March", ["1r"])
    study.mark_unreadable(study.deliver("D-1", ["9r"])[0])
    expect study.draft_wordings() == ["2r"] and drafted(study) == ["1r new"]
    expect study.draft().json_at("is_final") == "false"

    label = `{"numbering":"pencil","label":"2r"}`
    expect study.librarian.put("{study.path}/images/1/label", label).status() == 204
    expect study.draft_wordings() == ["2r"] and drafted(study) == ["1r retake"]
    expect study.draft().json_at("is_final") == "true"
  })
}

test "when one draft is recorded twice at once, its sides are ordered once" {
  set_time_limit(120s)
  with_server(() => {
    study = study_with_four_missing_sides()
    (path, basis) = ("{study.path}/follow-ups", study.draft().text_at("basis"))
    replies = at_once(2, i => historian().post(path, follow_up_of("F-{i}", basis)))
    winner = replies.find_where(reply => reply.status() == 201) else panic("one is accepted")
    expect refusal(replies[1 - winner]) == "draft_changed"
    expect column(historian().get(path), "items", "reference") == ["F-{winner}"]
  })
}

// ## Runs

// The draft's letter without its blank lines, and with each heading cut short after its count.
fn outline(study: Study) -> List<Text> {
  study.draft()
    .text_at("letter")
    .lines()
    .filter(line => not line.is_empty())
    .map(line => "{line.cut_text(" of Hunt 214").0}")
}

test "runs are written as ranges, in each section" {
  with_server(() => {
    study = Study("Hunt")
    study.enter_table("/1 1/2 2/3 3/4 4/5 5/6 6/7 7/8 8/9 9/10 10/11 11/12")
    _ = study.order("March", ["1r-3v", "6v-8r", "10r"])
    sides = ["2r", "2v", "3r", "3v", "4r", "4v", "7v", "8r", "8v", "9r", "11r"]
    expect study.draft_wordings() == sides.map(side => "{side}")
    expect outline(study) == ["Please photograph 11 sides", "- 2r-4v", "- 7v-9r", "- 11r"]

    letter = study.draft().text_at("letter")
    expect study.record("F-1").status() == 201
    expect historian().get("{study.path}/follow-ups/1").text_at("letter") == letter
    expect states_in(study, 1) == List<Text>.filled(11, "awaited")
    expect outline(study) == [
      "This is a reminder of 11 sides",
      "- 2r-4v: see F-1, sent on 2027-01-08",
      "- 7v-9r: see F-1, sent on 2027-01-08",
      "- 11r: see F-1, sent on 2027-01-08",
    ]

    delivered = study.deliver("D-1", ["2v-3r", "3v-4r"], files: ["a.tif", "b.tif"])
    for id in delivered { study.mark_unreadable(id) }
    expect outline(study) == [
      "Please retake 4 sides",
      "- 2v-3r: in place of a.tif, from delivery D-1",
      "- 3v-4r: in place of b.tif, from delivery D-1",
      "This is a reminder of 7 sides",
      "- 2r: see F-1, sent on 2027-01-08",
      "- 4v: see F-1, sent on 2027-01-08",
      "- 7v-9r: see F-1, sent on 2027-01-08",
      "- 11r: see F-1, sent on 2027-01-08",
    ]

    expect study.record("F-2").status() == 201
    expect outline(study) == [
      "This is a reminder of 11 sides",
      "- 2r: see F-1, sent on 2027-01-08",
      "- 2v-4r: see F-2, sent on 2027-01-08",
      "- 4v: see F-1, sent on 2027-01-08",
      "- 7v-9r: see F-1, sent on 2027-01-08",
      "- 11r: see F-1, sent on 2027-01-08",
    ]
  })
}

test "a run goes on from one order into another, and stops at a side that's held" {
  with_server(() => {
    study = Study("Hunt")
    study.enter_table("/1 /2 /3")
    _ = study.order("March", ["1r-1v"], numbering: "pencil")
    _ = study.order("April", ["2r-3r"], numbering: "pencil")
    expect outline(study) == ["Please photograph 5 sides", "- 1r-3r"]
    _ = study.deliver("D-1", ["2r"])
    expect outline(study) == ["Please photograph 4 sides", "- 1r-1v", "- 2v-3r"]
  })
}

test "a range never stands for a leaf that isn't wanted, or that its numbers wouldn't find" {
  with_server(() => {
    study = Study("Hunt")
    study.enter_table("1/1 2/3 3/2 4/4 /4a 5/5 6/5a 7/6 8 9/7 10/8 /8")
    _ = study.order("March", ["1r-7v", "8v-10r"])
    expect outline(study) == [
      "Please photograph 18 sides",
      "- 1r-1v",
      "- 3r-3v",
      "- 2r-2v",
      "- 4r-4v",
      "- 5r-6v",
      "- the verso of the 1st unnumbered leaf after 6 (the 9th leaf of the volume)",
      "- 7r-7v",
      "- 8r, on the 1st of the 2 leaves numbered 8 (the 11th leaf of the volume)",
    ]
  })
}

test "retakes of two images have two lines, even if their names read the same" {
  with_server(() => {
    study = Study("Hunt")
    study.enter_table("1/1")
    _ = study.order("March", ["1r-1v"])
    first = study.deliver("C", ["1r"], files: ["a, from delivery B"])
    second = study.deliver("B, from delivery C", ["1v"], files: ["a"])
    for id in first + second { study.mark_unreadable(id) }
    expect outline(study) == [
      "Please retake 2 sides",
      "- 1r: in place of a, from delivery B, from delivery C",
      "- 1v: in place of a, from delivery B, from delivery C",
    ]
  })
}

// ## A reminder's state

// F-1 orders 2r, and F-2 reminds of it while its image, whose id is 1, is flagged.
fn study_with_a_flagged_answer() -> Study {
  study = Study("Hunt")
  study.enter_table("1/2 2/3")
  _ = study.order("March", ["2r"], numbering: "pencil")
  expect study.record("F-1").status() == 201
  expect study.deliver("D-1", ["2r"], numbering: none) == [1]
  expect study.draft().json_at("flagged_images") == "[1]" and drafted(study) == ["1r reminder 1"]
  expect study.record("F-2").status() == 201
  study
}

fn settle_as_unreadable(study: Study) {
  expect study.settle(study.assistant, [1]).status() == 204
  study.mark_unreadable(1)
}

test "a reminder doesn't hide a retake" {
  with_server(() => {
    study = study_with_a_flagged_answer()
    settle_as_unreadable(study)
    expect states_in(study, 1) == ["unreadable"] and states_in(study, 2) == ["unreadable"]
    expect drafted(study) == ["1r retake"]
    expect study.record("F-3").status() == 201
    expect drafted(study) == ["1r reminder 3"]
  })
}

test "a draft isn't final while a flagged, unreadable image may hide a retake" {
  with_server(() => {
    study = Study("Hunt")
    study.enter_table("1/2 2/3")
    _ = study.order("March", ["2r"], numbering: "pencil")
    expect study.record("F-1").status() == 201
    image = study.deliver("D-1", ["2r"], numbering: none, files: ["a.tif"])[0]
    study.mark_unreadable(image)
    expect drafted(study) == ["1r reminder 1"]
    expect study.draft().json_at("flagged_images") == "[{image}]"
    expect study.draft().json_at("is_final") == "false"
    expect study.record("F-2").status() == 201

    expect study.settle(study.assistant, [1]).status() == 204
    expect study.draft().json_at("is_final") == "true"
    expect outline(study) == ["Please retake 1 side", "- 2r: in place of a.tif, from delivery D-1"]
  })
}

test "each side of a follow-up goes by the one that it names, or else by its own" {
  with_server(() => {
    study = Study("Hunt")
    study.enter_table("1/1 2/2")
    _ = study.order("March", ["2r"])
    expect study.record("F-1").status() == 201
    between = study.deliver("D-1", ["9r", "9r", "9r"])
    _ = study.order("April", ["1v"])
    expect study.record("F-2").status() == 201
    _ = study.order("May", ["1r"])
    expect study.record("F-3").status() == 201
    expect drafted(study) == ["1r reminder 3", "1v reminder 2", "2r reminder 1"]

    for at, side in ["1r", "1v", "2r"] {
      label = json.object().put("numbering", "pencil").put("label", side).finish()
      expect study.librarian.put("{study.path}/images/{between[at]}/label", label).status() == 204
      study.mark_unreadable(between[at])
    }

    expect states_in(study, 3) == ["awaited", "awaited", "unreadable"]
    expect drafted(study) == ["1r reminder 3", "1v reminder 2", "2r retake"]
  })
}

test "a side is ordered again once the follow-up that its reminders name is removed" {
  with_server(() => {
    study = Study("Hunt")
    study.enter_table("1/2 2/3")
    _ = study.order("March", ["1r"])
    for n in 1..=3 { expect study.record("F-{n}").status() == 201 }
    sent = [2, 3].map(id => as_sent(study, id))
    expect historian().delete("{study.path}/follow-ups/1").status() == 204
    expect [2, 3].map(id => as_sent(study, id)) == sent
    expect states_in(study, 2) == ["unordered"] and states_in(study, 3) == ["unordered"]
    expect drafted(study) == ["1r new"]

    expect study.record("F-4").status() == 201
    expect drafted(study) == ["1r reminder 4"] and states_in(study, 2) == ["unordered"]
  })
}

test "a reminder of a removed follow-up is unordered, until an image comes after it" {
  with_server(() => {
    study = study_with_a_flagged_answer()
    expect historian().delete("{study.path}/follow-ups/1").status() == 204
    settle_as_unreadable(study)
    expect states_in(study, 2) == ["unordered"] and drafted(study) == ["1r retake"]

    later = study.deliver("D-2", ["2r"])[0]
    expect states_in(study, 2) == ["received"]
    study.mark_unreadable(later)
    expect states_in(study, 2) == ["unreadable"] and drafted(study) == ["1r retake"]
  })
}

const in_pencil_and_ink: Str = `[{"catalog":1,"pencil":2,"ink":2},{"catalog":2,"pencil":3,"ink":3}]`
const in_ink_alone: Str = `[{"catalog":1,"ink":2},{"catalog":2,"ink":3}]`

test "a reminder of a reminder goes by that one alone, and so hides a retake until it's removed" {
  with_server(() => {
    study = Study("Hunt")
    study.enter_table("1/2 2/3")
    _ = study.order("March", ["1r"])
    expect study.record("F-1").status() == 201
    expect study.deliver("D-1", ["2r"], numbering: none) == [1]

    // The library takes up ink and then drops pencil, so F-1 is untraced and F-3 names F-2.
    for at, leaves in [in_pencil_and_ink, in_ink_alone] {
      study.enter_leaves("ink", leaves)
      expect drafted(study) == ["1r reminder {at + 1}"]
      expect study.record("F-{at + 2}").status() == 201
    }

    settle_as_unreadable(study)
    expect states_in(study, 2) == ["unreadable"] and drafted(study) == ["1r reminder 3"]
    expect historian().delete("{study.path}/follow-ups/3").status() == 204
    expect drafted(study) == ["1r retake"]
  })
}

test "a reminder of an unordered reminder is awaited, until that one is removed too" {
  with_server(() => {
    study = Study("Hunt")
    study.enter_table("1/2 2/3")
    _ = study.order("March", ["1r"])
    expect study.record("F-1").status() == 201
    study.enter_leaves("ink", in_pencil_and_ink)
    expect study.record("F-2").status() == 201
    study.enter_leaves("ink", in_ink_alone)
    expect study.record("F-3").status() == 201

    expect historian().delete("{study.path}/follow-ups/1").status() == 204
    expect states_in(study, 2) == ["unordered"] and states_in(study, 3) == ["awaited"]
    expect drafted(study) == ["1r reminder 3"]

    expect historian().delete("{study.path}/follow-ups/2").status() == 204
    expect states_in(study, 3) == ["unordered"] and drafted(study) == ["1r new"]
  })
}

// ## Large drafts

// A scene counts a request's steps against its route's limit on CPU time.
test "a draft of 200 passages, each of 20 single sides, is recorded" {
  set_time_limit(120s)
  with_server(() => {
    study = Study("Hunt")
    study.enter_table(List.filled_by(2000, at => "/{at + 1}").join(" "))
    passages = List.filled_by(200, n => List.filled_by(20, at => "{n + at + 1}r").join(" "))
    _ = study.order("March", passages.map(ranges => ranges[..]), numbering: "pencil")
    expect study.draft().int_at("sides.size") == 219
    expect study.record("F-1").status() == 201
    expect column(study.draft(), "sides", "kind") == List<Text>.filled(219, "reminder")
  })
}

// A catalog number is on `repeats` leaves. Each passage but the last has 20 ranges, which begin
// `step` numbers apart and span `width` numbers each. The last leaves a side to record in any case.
test "a draft is recorded at the limits, whichever leaves its passages want, miss or doubt" {
  set_time_limit(240s)
  repeats = each(1, 2, 100)
  (first, step, width) = each((1, 1, 1), (1, 100, 1), (1, 100, 100), (20, 0, 100), (5000, 100, 100))
  with_server(() => {
    study = Study("Hunt")
    study.enter_table(List.filled_by(2000, at => "{at / repeats + 1}/{at + 1}").join(" "))
    ranges = List.filled_by(20, at => "{first + at * step}r-{first + at * step + width - 1}r")
    spelled = ranges.join(" ")
    _ = study.order("March", List.filled(199, spelled[..]))
    _ = study.order("April", ["2000v"], numbering: "pencil")
    expect study.record("F-1").status() == 201
  })
}

// ## Bills

test "a bill shows its follow-up's counts, and keeps that follow-up from being removed" {
  with_server(() => {
    study = study_with_four_missing_sides()
    expect study.record("F-1").status() == 201
    second = study.deliver("D-2", ["2v-3r", "3v"], files: ["c.tif", "d.tif"])
    study.mark_unreadable(second[0])
    expect study.record("F-2").status() == 201

    leiden = Study("Or.")
    leiden.enter_table("1/1")
    _ = leiden.order("March", ["1r"])
    elsewhere = leiden.record("F-1").int_at("id")

    bills = "{study.path}/bills"
    expect study.librarian.post(bills, bill_for(2, "INV-1")).status() == 201
    for who in [study.librarian, historian()] {
      (foreign, unknown) =
        (who.post(bills, bill_for(elsewhere, "INV-2")), who.post(bills, bill_for(99, "INV-2")))
      expect foreign.status() == 404 and unknown.status() == 404 and foreign.body == unknown.body
    }

    expect study.librarian.post(bills, bill_of("INV-2", "5")).status() == 201
    listed = study.librarian.get(bills)
    expect listed.int_at("items.0.follow_up_id") == 2
    expect listed.json_at("items.0.counts") == `{"new":0,"retake":2,"reminder":1}`
    expect listed.json_at("items.1")
      == `{"id":2,"reference":"INV-2","issued_on":"2027-02-01","amount":5.000,"currency":"EUR"}`
    expect listed.json_at("totals") == `{"EUR":45.000}`

    path = "{study.path}/follow-ups"
    first = historian().get("{path}/1").body
    expect refusal(historian().delete("{path}/2")) == "has_bills"
    expect historian().delete("{leiden.path}/follow-ups/2").status() == 404
    expect study.librarian.delete("{bills}/1").status() == 204
    expect historian().delete("{path}/2").status() == 204
    expect historian().get("{path}/1").body == first
  })
}

test "when a bill and its follow-up's removal come at once, one of them is refused" {
  set_time_limit(120s)
  with_server(() => {
    study = study_with_four_missing_sides()
    expect study.record("F-1").status() == 201
    replies = at_once(2, i => {
      if i == 0 {
        return study.librarian.post("{study.path}/bills", bill_for(1, "INV-1"))
      }

      historian().delete("{study.path}/follow-ups/1")
    })

    bills = historian().get("{study.path}/bills")
    if replies[0].status() == 201 {
      expect refusal(replies[1]) == "has_bills" and bills.int_at("items.0.counts.new") == 3
    } else {
      expect replies.map(reply => reply.status()) == [404, 204] and bills.json_at("items") == "[]"
    }
  })
}

// ## Data from before there were follow-ups

// The file's name has a line separator, which no new name may have.
const older_data: Sql = """
  insert into library (name) values ('Bodleian');
  insert into manuscript (library_id, shelfmark, library_numbering) values (1, 'Hunt 214', 'pencil');
  insert into leaf values (1, 1, jsonb_build_object('pencil', '1'));
  insert into image_order (manuscript_id, reference, numbering) values (1, 'March', 'pencil');
  insert into passage (manuscript_id, order_id, title, ranges) values (1, 1, 'A', array['1r']);
  insert into delivery (manuscript_id, reference) values (1, 'D-1');
  insert into image (manuscript_id, delivery_id, file, label, unreadable_because)
  values (1, 1, 'a' || chr(8232) || '- 9r', '1r', 'blurred');
  insert into bill (manuscript_id, reference, issued_on, amount, currency)
  values (1, 'INV-1', '2026-12-01', 120, 'GBP')
  """

test "older data opens, and its unreadable image is retaken on one line" {
  with_older_data(:before_follow_ups, [older_data], () => {
    study = Study { path: "/manuscripts/1", librarian: historian(), assistant: historian() }
    expect historian().get("{study.path}/bills").json_at("items")
      == `[{"id":1,"reference":"INV-1","issued_on":"2026-12-01","amount":120.000,"currency":"GBP"}]`
    expect study.draft()
      .text_at("letter")
      .ends_with("\n\n- 1r: in place of a - 9r, from delivery D-1\n")
    expect study.record("F-1").status() == 201 and states_in(study, 1) == ["awaited"]
  })
}

// ## Follow-ups from before there were runs

const older_order: Str = """
  Please photograph 3 sides of Hunt 214. The numbers are those of your own numbering (pencil).

  - 1r
  - 1v
  - 2r

  """

const older_reminder: Str = """
  This is a reminder of 3 sides of Hunt 214. These are already on order, and aren't being ordered again. The numbers are those of your own numbering (pencil).

  - 1r: see F-1, sent on 2027-01-08
  - 1v: see F-1, sent on 2027-01-08
  - 2r: see F-1, sent on 2027-01-08

  """

// These are the rows that the earlier build saved. F-1 ordered 1r to 2r, a flagged image came, and
// F-2 reminded of all three sides.
fn older_follow_ups() -> List<Sql> {
  sides = `[{"face":"recto","folio":"1r","wording":"1r","position":1,"kind":"new"},`
    + `{"face":"verso","folio":"1v","wording":"1v","position":1,"kind":"new"},`
    + `{"face":"recto","folio":"2r","wording":"2r","position":2,"kind":"new"}]`
  trail = `{"numbering":"pencil","numbers":["1","2","3"],"last_image_id":0,"sides":[`
    + `{"face":"recto","position":1},{"face":"verso","position":1},{"face":"recto","position":2}]}`
  reminded = sides.replace(`"new"`, `"reminder","follow_up_id":1`)
  later_trail = trail.replace(`"last_image_id":0`, `"last_image_id":1`)
  [
    """
      insert into library (name) values ('Bodleian');
      insert into manuscript (library_id, shelfmark, library_numbering) values (1, 'Hunt 214', 'pencil');
      insert into leaf select 1, n, jsonb_build_object('pencil', n::text) from generate_series(1, 3) n;
      insert into image_order (manuscript_id, reference, numbering) values (1, 'March', 'pencil');
      insert into passage (manuscript_id, order_id, title, ranges) values (1, 1, 'A', array['1r-2r']);
      insert into delivery (manuscript_id, reference) values (1, 'D-1');
      insert into image (manuscript_id, delivery_id, file, label) values (1, 1, 'a.tif', '9r')
      """,
    """
      insert into follow_up (manuscript_id, reference, sent_on, letter, sides, counts, trail) values
      (1, 'F-1', '2027-01-08', {older_order}, {sides}::jsonb,
        jsonb_build_object('new', 3, 'retake', 0, 'reminder', 0), {trail}::jsonb),
      (1, 'F-2', '2027-01-08', {older_reminder}, {reminded}::jsonb,
        jsonb_build_object('new', 0, 'retake', 0, 'reminder', 3), {later_trail}::jsonb)
      """,
  ]
}

fn with_older_follow_ups(scene: fn(Study)) {
  with_older_data(:before_invisible_marks, older_follow_ups(), () => {
    scene(Study { path: "/manuscripts/1", librarian: historian(), assistant: historian() })
  })
}

test "an older follow-up keeps its lines, and is reminded of in one" {
  with_older_follow_ups(study => {
    expect historian().get("{study.path}/follow-ups/1").text_at("letter") == older_order
    expect historian().get("{study.path}/follow-ups/2").text_at("letter") == older_reminder
    expect outline(study)
      == ["This is a reminder of 3 sides", "- 1r-2r: see F-1, sent on 2027-01-08"]
  })
}

test "an older reminder goes by the follow-up that it names" {
  with_older_follow_ups(study => {
    expect study.librarian.put("{study.path}/images/1/label", `{"label":"1v"}`).status() == 204
    study.mark_unreadable(1)
    expect states_in(study, 2) == ["awaited", "unreadable", "awaited"]
    expect drafted(study) == ["1r reminder 1", "1v retake", "2r reminder 1"]
  })
}

test "an older reminder is unordered once the follow-up that it names is removed" {
  with_older_follow_ups(study => {
    expect historian().delete("{study.path}/follow-ups/1").status() == 204
    expect states_in(study, 2) == List<Text>.filled(3, "unordered")
    expect outline(study) == ["Please photograph 3 sides", "- 1r-2r"]
  })
}
