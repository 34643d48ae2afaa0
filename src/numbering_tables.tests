import keys
import server/scenarios
import ./scene { Study, at_once, with_server }

with scenarios
with Keys, keys.KeyChecks = scene.test_keys()

test "a table reads back in the order of the binding, and a correction replaces it" {
  with_server(() => {
    study = Study("Hunt")
    path = "{study.path}/table"
    expect study.assistant.get(path).status() == 404

    study.enter_table("1/1 2/2 3/3 4/4")
    sent = `{"library_numbering":"ink","leaves":[{},{"ink":9},{"ink":"2bis"}]}`
    expect study.assistant.put(path, sent).status() == 403
    expect study.librarian.put(path, sent).status() == 204
    expect study.assistant.get(path).body == sent.replace("9", `"9"`)
  })
}

test "a bad table is refused, and the old one stays" {
  with_server(() => {
    study = Study("Hunt")
    study.enter_table("1/1 2/2")
    for leaves in [
      "",
      `{"catalog":1}`,
      `{"ink":"1r"}`,
      `{"ink":1,"Ink":2}`,
      `{"ink":1,"ink":2}`,
      `{"ink":1,"a":1,"b":1,"c":1},{"d":1,"e":1,"f":1,"g":1,"h":1}`,
      `{"ink":1}` + `,{"ink":1}`.repeat(100),
      `{"ink":1}` + `,{}`.repeat(2000),
    ] {
      sent = `{"library_numbering":"ink","leaves":[` + leaves + "]}"
      expect study.librarian.put("{study.path}/table", sent).status() == 400
    }

    expect study.librarian.get("{study.path}/table").int_at("leaves.size") == 2
  })
}

test "two tables that are entered at once aren't mixed" {
  with_server(() => {
    (study, tables) = (Study("Hunt"), ["/1 /2 /3", "/7"])
    _ = at_once(2, i => study.enter_table(tables[i]))
    expect [`[{"pencil":"1"},{"pencil":"2"},{"pencil":"3"}]`, `[{"pencil":"7"}]`].has(
      study.librarian.get("{study.path}/table").json_at("leaves")
    )
  })
}
