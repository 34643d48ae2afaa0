import keys
import server/scenarios { kill, start }
import ./scene { Study, column, historian, with_server }

with scenarios
with Keys, keys.KeyChecks = scene.test_keys()

test "images with the ordered numbers don't complete a passage, if they're of other leaves" {
  with_server(() => {
    study = Study("Hunt")
    _ = study.order("first", ["1r-1v", "2r"])
    expect study.statuses() == ["flagged", "flagged"]

    study.enter_table("/1 1/2 2/3")
    _ = study.deliver("first", ["1r", "1v", "3r"])
    expect study.statuses() == ["incomplete", "complete"]

    _ = study.deliver("second", ["1v-2r", "2v"])
    kill()
    start([])
    expect study.statuses() == ["complete", "complete"]
  })
}

test "an unreadable image leaves its side missing, until a retake comes" {
  with_server(() => {
    study = Study("Hunt")
    study.enter_table("1/5")
    _ = study.order("first", ["1r-1v"])
    study.mark_unreadable(study.deliver("first", ["5r", "5v"])[0])
    expect historian().get("{study.path}/passages").json_at("items.0")
      == `{"id":1,"order_id":1,"title":"first 1r-1v","status":"incomplete",`
        + `"sides_held":1,"sides_missing":1,"unsettled":[],"passed_over":[]}`
    expect historian().get("{study.path}/passages/1/sides").json_at("items.0")
      == `{"position":1,"face":"recto","numbers":{"pencil":"5","catalog":"1"},"is_held":false,`
        + `"images":[{"id":1,"file":"first-0.tif","is_readable":false}]}`

    _ = study.deliver("retake", ["5r"])
    expect study.statuses() == ["complete"]
  })
}

test "a correction to the table reaches what was delivered before it" {
  with_server(() => {
    study = Study("Hunt")
    study.enter_table("1/1 2/2")
    _ = study.order("first", ["1r", "2r"])
    _ = study.deliver("first", ["1r"])
    expect study.statuses() == ["complete", "incomplete"]

    study.enter_table("2/1 1/2")
    expect study.statuses() == ["incomplete", "complete"]
  })
}

test "earlier images stay on their leaves only if the library's new numbers have a new name" {
  with_server(() => {
    study = Study("Hunt")
    study.enter_table("1/1 2/2")
    _ = study.order("first", ["1r"])
    _ = study.deliver("first", ["2r"])

    study.enter_leaves(
      "ink",
      `[{"ink":1},{"ink":2,"pencil":1,"catalog":1},{"ink":3,"pencil":2,"catalog":2}]`,
    )
    expect study.statuses() == ["incomplete"]
    expect study.draft_wordings() == ["2r"] and column(study.draft(), "sides", "kind") == ["new"]

    study.enter_table("/1 1/2 2/3")
    expect study.statuses() == ["complete"]
    expect historian().get("{study.path}/flags").int_at("total") == 0
  })
}

fn Study.passed_over(self) -> List<Text> {
  listed = historian().get("{@path}/passages")
  List.filled_by(listed.int_at("items.size"), at => listed.json_at("items.{at}.passed_over"))
}

test "a passage names the unnumbered leaves that it runs across, and is complete without them" {
  with_server(() => {
    study = Study("Hunt")
    study.enter_table("/1 1/2 /3 /4 2/5 /6")
    _ = study.order("first", ["1r-2v", "1v-2r", "1r-1v"])
    _ = study.order("second", ["1r-6v"], numbering: "pencil")
    expect study.passed_over() == ["[3,4]", "[3,4]", "[]", "[]"]

    _ = study.deliver("first", ["2r", "2v", "5r", "5v"])
    expect study.statuses() == ["complete", "complete", "complete", "incomplete"]
    expect study.passed_over() == ["[3,4]", "[3,4]", "[]", "[]"]

    // It's listed whether or not it's held.
    _ = study.deliver("second", ["3r", "3v"])
    expect study.passed_over() == ["[3,4]", "[3,4]", "[]", "[]"]
  })
}

test "a leaf is passed over by its neighbors in the binding, whatever their numbers" {
  with_server(() => {
    study = Study("Hunt")
    study.enter_table("1/1 /2 3/3 2/4")
    _ = study.order("first", ["1r-2v", "1r-3v"])
    expect study.passed_over() == ["[]", "[2]"]
  })
}

test "a leaf beside a repeated number is passed over only if its neighbor is chosen" {
  with_server(() => {
    study = Study("Hunt")
    study.enter_table("1/1 /2 2/3 2/4")
    _ = study.order("first", ["1r-2v"])
    expect study.statuses() == ["flagged"] and study.passed_over() == ["[]"]

    expect study.settle(study.assistant, [3]).status() == 204
    expect study.passed_over() == ["[2]"]
    expect study.settle(study.assistant, [4], is_settled: true).status() == 204
    expect study.passed_over() == ["[]"]
  })
}

test "another manuscript's images don't count" {
  with_server(() => {
    (oxford, leiden) = (Study("Hunt"), Study("Or."))
    oxford.enter_table("1/1")
    _ = oxford.order("first", ["1r"])
    _ = leiden.deliver("first", ["1r"])
    expect oxford.statuses() == ["incomplete"]
    expect historian().get("{leiden.path}/passages/1/sides").status() == 404
  })
}
