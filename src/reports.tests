import keys
import server/scenarios { kill, start }
import ./scene { Study, historian, with_server }

with scenarios
with Keys, keys.KeyChecks = scene.test_keys()

test "images with the ordered numbers don't complete a passage, if they're of other leaves" {
  with_server(() => {
    study = Study("Hunt")
    _ = study.order("first", ["1r-1v", "2r"])
    expect study.statuses() == ["flagged", "flagged"]

    study.enter_table("/1 1/2 2/3")
    _ = study.deliver("first", ["1r", "1v", "3r"])
    expect study.statuses() == ["incomplete", "complete"]

    _ = study.deliver("second", ["1v-2r", "2v"])
    kill()
    start([])
    expect study.statuses() == ["complete", "complete"]
  })
}

test "an unreadable image leaves its side missing, until a retake comes" {
  with_server(() => {
    study = Study("Hunt")
    study.enter_table("1/5")
    _ = study.order("first", ["1r-1v"])
    study.mark_unreadable(study.deliver("first", ["5r", "5v"])[0])
    expect historian().get("{study.path}/passages").json_at("items.0")
      == `{"id":1,"order_id":1,"title":"first 1r-1v","status":"incomplete",`
        + `"sides_held":1,"sides_missing":1,"unsettled":[]}`
    expect historian().get("{study.path}/passages/1/sides").json_at("items.0")
      == `{"position":1,"face":"recto","numbers":{"pencil":"5","catalog":"1"},"is_held":false,`
        + `"images":[{"id":1,"file":"first-0.tif","is_readable":false}]}`

    _ = study.deliver("retake", ["5r"])
    expect study.statuses() == ["complete"]
  })
}

test "a correction to the table reaches what was delivered before it" {
  with_server(() => {
    study = Study("Hunt")
    study.enter_table("1/1 2/2")
    _ = study.order("first", ["1r", "2r"])
    _ = study.deliver("first", ["1r"])
    expect study.statuses() == ["complete", "incomplete"]

    study.enter_table("2/1 1/2")
    expect study.statuses() == ["incomplete", "complete"]
  })
}

test "another manuscript's images don't count" {
  with_server(() => {
    (oxford, leiden) = (Study("Hunt"), Study("Or."))
    oxford.enter_table("1/1")
    _ = oxford.order("first", ["1r"])
    _ = leiden.deliver("first", ["1r"])
    expect oxford.statuses() == ["incomplete"]
    expect historian().get("{leiden.path}/passages/1/sides").status() == 404
  })
}
