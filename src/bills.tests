import keys
import server/scenarios
import ./scene {
  Study, at_once, bill_for, bill_of, column, historian, refusal, study_with_four_missing_sides,
  with_server,
}

with scenarios
with Keys, keys.KeyChecks = scene.test_keys()

test "bills add up exactly, each currency by itself" {
  with_server(() => {
    study = Study("Hunt")
    path = "{study.path}/bills"
    for sent in [bill_of("a", "0.10"), bill_of("b", "0.20"), bill_of("c", "7.125", "TND")] {
      expect study.librarian.post(path, sent).status() == 201
    }

    expect historian().get(path).json_at("totals") == `{"EUR":0.300,"TND":7.125}`
    expect study.assistant.get(path).status() == 403
    expect study.librarian.delete("{path}/3").status() == 204
    expect historian().get(path).json_at("totals") == `{"EUR":0.300}`
  })
}

test "a bill that's entered again in another spelling is totaled once" {
  with_server(() => {
    study = Study("Hunt")
    path = "{study.path}/bills"
    expect study.librarian.post(path, bill_of("INV-1 ", "120", "GBP")).status() == 201
    for again in ["INV-1", "inv-1", "INV-1\u{a0}"] {
      expect refusal(study.librarian.post(path, bill_of(again, "120", "GBP"))) == "reference_taken"
    }

    expect study.librarian.post(path, bill_of("INV -1", "120", "GBP")).status() == 201
    listed = historian().get(path)
    expect listed.json_at("totals") == `{"GBP":240.000}`
    expect listed.text_at("items.0.reference") == "INV-1 "

    elsewhere = "{Study("Or.").path}/bills"
    expect historian().post(elsewhere, bill_of("INV-1", "120", "GBP")).status() == 201
  })
}

test "an amount is never rounded, negative or absurd" {
  with_server(() => {
    path = "{Study("Hunt").path}/bills"
    for amount in ["-1", "0.0001", "100000000001"] {
      expect historian().post(path, bill_of("a", amount)).text_at("field") == "amount"
    }

    expect historian().post(path, bill_of("a", "1", "eur")).text_at("field") == "currency"
  })
}

test "when two people enter one bill at once, it's counted once" {
  with_server(() => {
    study = Study("Hunt")
    (path, people) = ("{study.path}/bills", [study.librarian, historian()])
    statuses = at_once(2, i => people[i].post(path, bill_of("a", "40")).status())
    expect statuses.has(201) and statuses.has(409)
    expect historian().get(path).json_at("totals") == `{"EUR":40.000}`
  })
}

test "bills are listed by date, their refusals come in order, and there are at most 1,000" {
  set_time_limit(120s)
  with_server(() => {
    (study, leiden) = (Study("Hunt"), Study("Or."))
    path = "{study.path}/bills"
    later = `{"reference":"B","issued_on":"2027-03-01","amount":1,"currency":"EUR"}`
    expect historian().post(path, later).status() == 201
    for name in ["A", "C"] {
      expect historian().post(path, bill_of(name, "1")).status() == 201
    }

    expect column(historian().get(path), "items", "reference") == ["A", "C", "B"]

    leiden.enter_table("1/1")
    _ = leiden.order("March", ["1r"])
    expect historian().post(path, bill_for(leiden.record("F-1").int_at("id"), "a")).status() == 404
    expect refusal(historian().post(path, bill_of("a", "1"))) == "reference_taken"

    for n in 4..=1000 {
      expect historian().post(path, bill_of("{n}", "1")).status() == 201
    }

    for (reference, code) in [("D", "too_many"), ("a", "reference_taken")] {
      expect refusal(historian().post(path, bill_of(reference, "1"))) == code
    }

    expect historian().get(path).int_at("items.size") == 1000
  })
}

// ## Bills that name a follow-up

test "a bill shows its follow-up's counts, and keeps that follow-up from being removed" {
  with_server(() => {
    study = study_with_four_missing_sides()
    expect study.record("F-1").status() == 201
    second = study.deliver("D-2", ["2v-3r", "3v"], files: ["c.tif", "d.tif"])
    study.mark_unreadable(second[0])
    expect study.record("F-2").status() == 201

    leiden = Study("Or.")
    leiden.enter_table("1/1")
    _ = leiden.order("March", ["1r"])
    elsewhere = leiden.record("F-1").int_at("id")

    bills = "{study.path}/bills"
    expect study.librarian.post(bills, bill_for(2, "INV-1")).status() == 201
    for who in [study.librarian, historian()] {
      (foreign, unknown) =
        (who.post(bills, bill_for(elsewhere, "INV-2")), who.post(bills, bill_for(99, "INV-2")))
      expect foreign.status() == 404 and unknown.status() == 404 and foreign.body == unknown.body
    }

    expect study.librarian.post(bills, bill_of("INV-2", "5")).status() == 201
    listed = study.librarian.get(bills)
    expect listed.int_at("items.0.follow_up_id") == 2
    expect listed.json_at("items.0.counts") == `{"new":0,"retake":2,"reminder":1}`
    expect listed.json_at("items.1")
      == `{"id":2,"reference":"INV-2","issued_on":"2027-02-01","amount":5.000,"currency":"EUR"}`
    expect listed.json_at("totals") == `{"EUR":45.000}`

    path = "{study.path}/follow-ups"
    first = historian().get("{path}/1").body
    expect refusal(historian().delete("{path}/2")) == "has_bills"
    expect historian().delete("{leiden.path}/follow-ups/2").status() == 404
    expect study.librarian.delete("{bills}/1").status() == 204
    expect historian().delete("{path}/2").status() == 204
    expect historian().get("{path}/1").body == first
  })
}

test "when a bill and its follow-up's removal come at once, one of them is refused" {
  set_time_limit(120s)
  with_server(() => {
    study = study_with_four_missing_sides()
    expect study.record("F-1").status() == 201
    replies = at_once(2, i => {
      if i == 0 {
        return study.librarian.post("{study.path}/bills", bill_for(1, "INV-1"))
      }

      historian().delete("{study.path}/follow-ups/1")
    })

    bills = historian().get("{study.path}/bills")
    if replies[0].status() == 201 {
      expect refusal(replies[1]) == "has_bills" and bills.int_at("items.0.counts.new") == 3
    } else {
      expect replies.map(reply => reply.status()) == [404, 204] and bills.json_at("items") == "[]"
    }
  })
}
