import keys
import server/scenarios
import ./scene { Study, at_once, bill_for, bill_of, column, historian, refusal, with_server }

with scenarios
with Keys, keys.KeyChecks = scene.test_keys()

test "bills add up exactly, each currency by itself" {
  with_server(() => {
    study = Study("Hunt")
    path = "{study.path}/bills"
    for sent in [bill_of("a", "0.10"), bill_of("b", "0.20"), bill_of("c", "7.125", "TND")] {
      expect study.librarian.post(path, sent).status() == 201
    }

    expect historian().get(path).json_at("totals") == `{"EUR":0.300,"TND":7.125}`
    expect study.assistant.get(path).status() == 403
    expect study.librarian.delete("{path}/3").status() == 204
    expect historian().get(path).json_at("totals") == `{"EUR":0.300}`
  })
}

test "a bill that's entered again in another spelling is totaled once" {
  with_server(() => {
    study = Study("Hunt")
    path = "{study.path}/bills"
    expect study.librarian.post(path, bill_of("INV-1 ", "120", "GBP")).status() == 201
    for again in ["INV-1", "inv-1", "INV-1\u{a0}"] {
      expect refusal(study.librarian.post(path, bill_of(again, "120", "GBP"))) == "reference_taken"
    }

    expect study.librarian.post(path, bill_of("INV -1", "120", "GBP")).status() == 201
    listed = historian().get(path)
    expect listed.json_at("totals") == `{"GBP":240.000}`
    expect listed.text_at("items.0.reference") == "INV-1 "

    elsewhere = "{Study("Or.").path}/bills"
    expect historian().post(elsewhere, bill_of("INV-1", "120", "GBP")).status() == 201
  })
}

test "an amount is never rounded, negative or absurd" {
  with_server(() => {
    path = "{Study("Hunt").path}/bills"
    for amount in ["-1", "0.0001", "100000000001"] {
      expect historian().post(path, bill_of("a", amount)).text_at("field") == "amount"
    }

    expect historian().post(path, bill_of("a", "1", "eur")).text_at("field") == "currency"
  })
}

test "when two people enter one bill at once, it's counted once" {
  with_server(() => {
    study = Study("Hunt")
    (path, people) = ("{study.path}/bills", [study.librarian, historian()])
    statuses = at_once(2, i => people[i].post(path, bill_of("a", "40")).status())
    expect statuses.has(201) and statuses.has(409)
    expect historian().get(path).json_at("totals") == `{"EUR":40.000}`
  })
}

test "bills are listed by date, their refusals come in order, and there are at most 1,000" {
  set_time_limit(120s)
  with_server(() => {
    (study, leiden) = (Study("Hunt"), Study("Or."))
    path = "{study.path}/bills"
    later = `{"reference":"B","issued_on":"2027-03-01","amount":1,"currency":"EUR"}`
    expect historian().post(path, later).status() == 201
    for name in ["A", "C"] {
      expect historian().post(path, bill_of(name, "1")).status() == 201
    }

    expect column(historian().get(path), "items", "reference") == ["A", "C", "B"]

    leiden.enter_table("1/1")
    _ = leiden.order("March", ["1r"])
    expect historian().post(path, bill_for(leiden.record("F-1").int_at("id"), "a")).status() == 404
    expect refusal(historian().post(path, bill_of("a", "1"))) == "reference_taken"

    for n in 4..=1000 {
      expect historian().post(path, bill_of("{n}", "1")).status() == 201
    }

    for (reference, code) in [("D", "too_many"), ("a", "reference_taken")] {
      expect refusal(historian().post(path, bill_of(reference, "1"))) == code
    }

    expect historian().get(path).int_at("items.size") == 1000
  })
}
