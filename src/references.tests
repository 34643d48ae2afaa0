import keys
import random
import unicode
import server/scenarios { Reply }
import ./fields { Name }
import ./scene {
  Study, at_once, bill_of, column, delivery_of, follow_up_of, historian, order_of, refusal,
  with_older_data, with_server,
}

with scenarios
with Keys, keys.KeyChecks = scene.test_keys()

table Kind   | route: Str {
  orders     | "orders"
  deliveries | "deliveries"
  bills      | "bills"
  follow_ups | "follow-ups"
}

// It has a side that's never delivered, so there's always a draft to record. That takes an order.
fn add_manuscript(name: Str) -> Text {
  study = Study(name)
  study.enter_table("1/1")
  _ = study.order("standing", ["1v"])
  study.path
}

fn Kind.enter(self, manuscript: Str, reference: Str) -> Reply {
  historian().post("{manuscript}/{@route}", match self {
    :orders => order_of(reference, ["1r"])
    :deliveries => delivery_of(reference, ["1r"])
    :bills => bill_of(reference, "1")
    :follow_ups =>
      follow_up_of(reference, historian().get("{manuscript}/follow-up").text_at("basis"))
  })
}

fn Kind.listed(self, manuscript: Str) -> List<Text> {
  column(historian().get("{manuscript}/{@route}"), "items", "reference")
    .filter(reference => reference != "standing")
}

fn all_spaces() -> List<Char> {
  List
    .filled_by(0x10000, code => Char.of(u32(code)))
    .filter_map(char => char)
    .filter(char => char.is_space())
}

test "no white space at its ends, and no letter's case, makes a reference new" {
  with_server(() => {
    (path, first) = (add_manuscript("Hunt"), "abcdefghijklmnopqrstuvwxyz")
    padded = all_spaces().map(space => "{space}{first}{space}{space}")
    for kind in Kind.all {
      expect kind.enter(path, first).status() == 201
      expect refusal(kind.enter(path, first.upper_ascii())) == "reference_taken"

      // A tab or a line break is refused sooner, as it is in any name.
      for again in padded.filter(text => Name.of(text) is not none) {
        expect refusal(kind.enter(path, again)) == "reference_taken"
      }

      expect kind.listed(path) == [first]
    }
  })
}

test "an invisible mark doesn't make a reference new" {
  with_server(() => {
    path = add_manuscript("Hunt")
    for kind in Kind.all {
      expect kind.enter(path, "INV-1").status() == 201
      for again in ["INV-1\u{200f}", "INV\u{200b}-1", "\u{202b} inv-1 \u{202c}"] {
        expect refusal(kind.enter(path, again)) == "reference_taken"
      }

      expect kind.enter(path, "\u{200f}").status() == 400
      expect kind.enter(path, "INV -1").status() == 201
      expect kind.listed(path) == ["INV-1", "INV -1"]
    }
  })
}

test "a bill that's copied with a direction mark counts once" {
  with_server(() => {
    bills = "{Study("Hunt").path}/bills"
    expect historian().post(bills, bill_of("INV-1", "120", "GBP")).status() == 201
    expect refusal(historian().post(bills, bill_of("INV-1\u{200f}", "120", "GBP")))
      == "reference_taken"
    expect historian().post(bills, bill_of("INV -1", "5", "GBP")).status() == 201
    expect historian().get(bills).json_at("totals") == `{"GBP":125.000}`
  })
}

// The first and last code of each stretch of characters that a comparison leaves out.
const left_out: [(Int, Int)] = [
  (0xad, 0xad),
  (0x61c, 0x61c),
  (0x200b, 0x200f),
  (0x202a, 0x202e),
  (0x2060, 0x2060),
  (0x2066, 0x2069),
  (0xfeff, 0xfeff),
]

fn is_left_out(char: Char) -> Bool { left_out.any(((first, last)) => first <= Int(char) <= last) }

// What's left of a reference to compare.
fn compared(reference: Str) -> Text {
  kept = reference.char_list().filter(char => not is_left_out(char)).map(char => "{char}").join("")
  unicode.trim(kept).lower_ascii()
}

// Enters the reference, and checks the reply against those of its kind that were accepted earlier.
fn Kind.expect_rule(self, manuscript: Str, typed: Str, edit earlier: List<Text>) {
  reply = @enter(manuscript, typed)
  if compared(typed).is_empty() {
    expect reply.status() == 400
  } else if earlier.any(other => compared(other) == compared(typed)) {
    expect refusal(reply) == "reference_taken"
  } else {
    expect reply.status() == 201
    earlier.push(typed)
  }
}

test "each invisible character is left out wherever it is, and its neighbors in Unicode aren't" {
  kind = each(Kind.all)
  with_server(() => {
    path = add_manuscript("Hunt")
    var earlier = List<Text>()
    kind.expect_rule(path, "ab", edit earlier)
    for (first, last) in left_out {
      for code in first - 1..=last + 1 {
        char = Char.of(u32(code)) else panic("that's a character")
        if char == '\u{2029}' { continue }  // It's a line break, which no name may have.
        for typed in ["{char} A{char}b{char} {char}", "{char}\u{a0}{char}"] {
          kind.expect_rule(path, typed, edit earlier)
        }
      }
    }

    expect kind.listed(path) == earlier
  })
}

// Some of these only look like white space, or have a case outside A to Z. The UTF-8 of the Arabic
// letter ends as that of U+0085 does, that of "à" as the no-break space's does, and that of "í" as
// the soft hyphen's does.
const pieces: [Str] = [
  " ",
  "\u{a0}",
  "\u{3000}",
  "\u{200b}",
  "\u{feff}",
  "\u{200f}",
  "\u{ad}",
  "í",
  "k",
  "K",
  "\u{212a}",
  "à",
  "À",
  "م",
  "%",
]

test "a reference is refused exactly when its kind has the same one in that manuscript" {
  set_time_limit(120s)
  var rng = random.new(u64(each(0..4)))
  with_server(() => {
    paths = [add_manuscript("Hunt"), add_manuscript("Or.")]
    var entered = Map<(Kind, Int), List<Text>>()
    for _ in 0..240 {
      (kind, at) = (Kind.all[rng.below(Kind.all.size)], rng.below(2))
      var parts = List.filled_by(rng.below(3), _ => "{pieces[rng.below(pieces.size)]}")
      parts.insert(rng.below(parts.size + 1), if rng.below(2) == 0 { "i" } else { "I" })
      kind.expect_rule(paths[at], parts.join(""), edit entered.get_or_insert((kind, at), []))
    }

    for (kind, at), references in entered { expect kind.listed(paths[at]) == references }
  })
}

test "when two spellings of a reference arrive together, one is entered" {
  set_time_limit(120s)
  (kind, second) = (each(Kind.all), each("D-17", "d-17 ", "d-17 \u{200f}"))
  with_server(() => {
    (path, spellings) = (add_manuscript("Hunt"), ["D-17", second])
    replies = at_once(2, i => kind.enter(path, spellings[i]))
    winner = replies.find_where(reply => reply.status() == 201) else panic("one is accepted")
    expect refusal(replies[1 - winner]) == "reference_taken"
    expect kind.listed(path) == [spellings[winner]]
  })
}

// Each kind has "a" twice, and a "b" that ends in white space which no new name may have.
const older_data: Sql = """
  insert into library (name) values ('Bodleian');
  insert into manuscript (library_id, shelfmark) values (1, 'Hunt 214');
  insert into image_order (manuscript_id, reference, numbering)
  values (1, 'a', 'catalog'), (1, 'A ', 'catalog'), (1, 'b' || chr(133) || chr(8232) || chr(8233), 'catalog');
  insert into delivery (manuscript_id, reference) select 1, reference from image_order order by id;
  insert into bill (manuscript_id, reference, issued_on, amount, currency)
  select 1, reference, '2027-02-01', 120, 'GBP' from image_order order by id
  """

test "twins that were saved earlier are both kept, and either one stops a third" {
  with_older_data(:before_respellings, [older_data], () => {
    path = "/manuscripts/1"
    for kind in [Kind.orders, Kind.deliveries, Kind.bills] {
      expect kind.listed(path) == ["a", "A ", "b\u{85}\u{2028}\u{2029}"]
      for again in [" a", "B"] { expect refusal(kind.enter(path, again)) == "reference_taken" }
    }

    for kind in [Kind.deliveries, Kind.bills] {
      expect historian().delete("{path}/{kind.route}/1").status() == 204
      expect refusal(kind.enter(path, "a")) == "reference_taken"
      expect historian().delete("{path}/{kind.route}/2").status() == 204
      expect kind.enter(path, "a").status() == 201
    }
  })
}

// The second of each kind has U+200F after it.
fn marked_twins() -> List<Sql> {
  counts = `{"new":0,"retake":0,"reminder":0}`
  trail = `{"numbering":"pencil","numbers":[],"sides":[],"last_image_id":0}`
  [
    """
      insert into library (name) values ('Bodleian');
      insert into manuscript (library_id, shelfmark) values (1, 'Hunt 214');
      insert into bill (manuscript_id, reference, issued_on, amount, currency)
      values (1, 'INV-1', '2027-02-01', 120, 'GBP'), (1, 'INV-1' || chr(8207), '2027-02-01', 120, 'GBP')
      """,
    """
      insert into follow_up (manuscript_id, reference, sent_on, letter, sides, counts, trail)
      select 1, replace(reference, 'INV', 'F'), '2027-01-08', '', jsonb_build_array(),
        {counts}::jsonb, {trail}::jsonb
      from bill order by id
      """,
  ]
}

test "twins that differ by an invisible mark are both kept, and either one stops a third" {
  with_older_data(:before_invisible_marks, marked_twins(), () => {
    (path, third) = ("/manuscripts/1", follow_up_of("f-1", "stale"))
    expect Kind.follow_ups.listed(path) == ["F-1", "F-1\u{200f}"]
    expect Kind.bills.listed(path) == ["INV-1", "INV-1\u{200f}"]
    expect historian().get("{path}/bills").json_at("totals") == `{"GBP":240.000}`

    expect refusal(historian().post("{path}/follow-ups", third)) == "reference_taken"
    expect historian().delete("{path}/follow-ups/1").status() == 204
    expect refusal(historian().post("{path}/follow-ups", third)) == "reference_taken"
  })
}
