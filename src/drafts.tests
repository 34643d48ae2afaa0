import keys
import server/scenarios
import ./scene { Study, at_once, historian, with_server }

with scenarios
with Keys, keys.KeyChecks = scene.test_keys()

test "the follow-up covers all orders, and is empty once the library has filled it" {
  with_server(() => {
    study = Study("Hunt")
    path = "{study.path}/follow-up"
    expect historian().get(path).text_at("code") == "no_table"

    study.enter_table("/1 1/2 3/3 2/4")
    _ = study.order("first", ["1r-2r"])
    _ = study.order("second", ["2r-3r"])
    study.mark_unreadable(study.deliver("first", ["1v-2r", "2v-3r", "3v-4r"])[2])
    draft = historian().get(path)
    expect draft.json_at("sides.0")
      == `{"position":4,"face":"recto","folio":"4r","wording":"4r","kind":"retake"}`
    expect draft.text_at("letter") == """
      Please photograph 1 side of Hunt 214. The numbers are those of your own numbering (pencil).

      - 4v

      Please retake 1 side of Hunt 214, as the images that we have can't be read. The numbers are those of your own numbering (pencil).

      - 4r: in place of first-2.tif, from delivery first

      """

    _ = study.deliver("second", ["4r", "4v"])
    filled = historian().get(path)
    expect filled.body.replace(filled.text_at("basis"), "")
      == `{"numbering":"pencil","sides":[],"basis":"","is_final":true,"flagged_passages":[],"flagged_images":[]}`
  })
}

test "a retake names the last entered image that shows its side, and never one that's flagged" {
  with_server(() => {
    study = Study("Hunt")
    study.enter_table("1/1 2/2")
    _ = study.order("first", ["1v-2r"])
    earlier = study.deliver("Z", ["1v", "2r"])
    later = study.deliver("A", ["1v-2r", "1v", "2v-1r"])
    for id in (earlier + later).reversed() { study.mark_unreadable(id) }
    expect historian().get("{study.path}/follow-up").text_at("letter").cut_text("\n\n").1 == """
      - 1v: in place of A-1.tif, from delivery A
      - 2r: in place of A-0.tif, from delivery A

      """
  })
}

test "a follow-up says which flags could still change it" {
  with_server(() => {
    study = Study("Hunt")
    study.enter_table("1/1 1/2 2/2")
    _ = study.order("first", ["2r", "1r"])
    study.mark_unreadable(study.deliver("first", ["1r", "2r", "2v"])[2])
    draft = historian().get("{study.path}/follow-up")
    expect draft.json_at("is_final") == "false" and draft.int_at("sides.size") == 1
    expect draft.json_at("flagged_passages") == "[2]" and draft.json_at("flagged_images") == "[2,3]"
  })
}

test "a follow-up that races a correction goes by the old table or the new, and never by a mix" {
  with_server(() => {
    study = Study("Hunt")
    study.enter_table("1/2")
    _ = study.order("first", ["1r"])
    sent = `{"library_numbering":"ink","leaves":[{"catalog":1,"ink":3}]}`
    _ = at_once(2, i => {
      if i == 0 {
        expect study.librarian.put("{study.path}/table", sent).status() == 204
      } else {
        expect study.draft_wordings() is ["2r"] | ["3r"]
      }
    })

    expect study.draft_wordings() == ["3r"]
  })
}
