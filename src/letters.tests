import keys
import server/scenarios
import ./scene { Study, historian, outline, states_in, with_server }

with scenarios
with Keys, keys.KeyChecks = scene.test_keys()

test "runs are written as ranges, in each section" {
  with_server(() => {
    study = Study("Hunt")
    study.enter_table("/1 1/2 2/3 3/4 4/5 5/6 6/7 7/8 8/9 9/10 10/11 11/12")
    _ = study.order("March", ["1r-3v", "6v-8r", "10r"])
    sides = ["2r", "2v", "3r", "3v", "4r", "4v", "7v", "8r", "8v", "9r", "11r"]
    expect study.draft_wordings() == sides.map(side => "{side}")
    expect outline(study) == ["Please photograph 11 sides", "- 2r-4v", "- 7v-9r", "- 11r"]

    letter = study.draft().text_at("letter")
    expect study.record("F-1").status() == 201
    expect historian().get("{study.path}/follow-ups/1").text_at("letter") == letter
    expect states_in(study, 1) == List<Text>.filled(11, "awaited")
    expect outline(study) == [
      "This is a reminder of 11 sides",
      "- 2r-4v: see F-1, sent on 2027-01-08",
      "- 7v-9r: see F-1, sent on 2027-01-08",
      "- 11r: see F-1, sent on 2027-01-08",
    ]

    delivered = study.deliver("D-1", ["2v-3r", "3v-4r"], files: ["a.tif", "b.tif"])
    for id in delivered { study.mark_unreadable(id) }
    expect outline(study) == [
      "Please retake 4 sides",
      "- 2v-3r: in place of a.tif, from delivery D-1",
      "- 3v-4r: in place of b.tif, from delivery D-1",
      "This is a reminder of 7 sides",
      "- 2r: see F-1, sent on 2027-01-08",
      "- 4v: see F-1, sent on 2027-01-08",
      "- 7v-9r: see F-1, sent on 2027-01-08",
      "- 11r: see F-1, sent on 2027-01-08",
    ]

    expect study.record("F-2").status() == 201
    expect outline(study) == [
      "This is a reminder of 11 sides",
      "- 2r: see F-1, sent on 2027-01-08",
      "- 2v-4r: see F-2, sent on 2027-01-08",
      "- 4v: see F-1, sent on 2027-01-08",
      "- 7v-9r: see F-1, sent on 2027-01-08",
      "- 11r: see F-1, sent on 2027-01-08",
    ]
  })
}

test "a run goes on from one order into another, and stops at a side that's held" {
  with_server(() => {
    study = Study("Hunt")
    study.enter_table("/1 /2 /3")
    _ = study.order("March", ["1r-1v"], numbering: "pencil")
    _ = study.order("April", ["2r-3r"], numbering: "pencil")
    expect outline(study) == ["Please photograph 5 sides", "- 1r-3r"]
    _ = study.deliver("D-1", ["2r"])
    expect outline(study) == ["Please photograph 4 sides", "- 1r-1v", "- 2v-3r"]
  })
}

test "a range never stands for a leaf that isn't wanted, or that its numbers wouldn't find" {
  with_server(() => {
    study = Study("Hunt")
    study.enter_table("1/1 2/3 3/2 4/4 /4a 5/5 6/5a 7/6 8 9/7 10/8 /8")
    _ = study.order("March", ["1r-7v", "8v-10r"])
    expect outline(study) == [
      "Please photograph 18 sides",
      "- 1r-1v",
      "- 3r-3v",
      "- 2r-2v",
      "- 4r-4v",
      "- 5r-6v",
      "- the verso of the 1st unnumbered leaf after 6 (the 9th leaf of the volume)",
      "- 7r-7v",
      "- 8r, on the 1st of the 2 leaves numbered 8 (the 11th leaf of the volume)",
    ]
  })
}

test "retakes of two images have two lines, even if their names read the same" {
  with_server(() => {
    study = Study("Hunt")
    study.enter_table("1/1")
    _ = study.order("March", ["1r-1v"])
    first = study.deliver("C", ["1r"], files: ["a, from delivery B"])
    second = study.deliver("B, from delivery C", ["1v"], files: ["a"])
    for id in first + second { study.mark_unreadable(id) }
    expect outline(study) == [
      "Please retake 2 sides",
      "- 1r: in place of a, from delivery B, from delivery C",
      "- 1v: in place of a, from delivery B, from delivery C",
    ]
  })
}
