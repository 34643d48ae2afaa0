// Opens data that earlier versions wrote. Older twins of a reference are in references.tests.
import keys
import sql
import server/scenarios
import ./scene { Study, drafted, historian, outline, states_in, with_older_data }

with scenarios
with Keys, keys.KeyChecks = scene.test_keys()

// ## Data from before there were follow-ups

// The file's name has a line separator, which no new name may have.
const older_data: Sql = """
  insert into library (name) values ('Bodleian');
  insert into manuscript (library_id, shelfmark, library_numbering) values (1, 'Hunt 214', 'pencil');
  insert into leaf values (1, 1, jsonb_build_object('pencil', '1'));
  insert into image_order (manuscript_id, reference, numbering) values (1, 'March', 'pencil');
  insert into passage (manuscript_id, order_id, title, ranges) values (1, 1, 'A', array['1r']);
  insert into delivery (manuscript_id, reference) values (1, 'D-1');
  insert into image (manuscript_id, delivery_id, file, label, unreadable_because)
  values (1, 1, 'a' || chr(8232) || '- 9r', '1r', 'blurred');
  insert into bill (manuscript_id, reference, issued_on, amount, currency)
  values (1, 'INV-1', '2026-12-01', 120, 'GBP')
  """

test "older data opens, and its unreadable image is retaken on one line" {
  with_older_data(:before_follow_ups, [older_data], () => {
    study = Study { path: "/manuscripts/1", librarian: historian(), assistant: historian() }
    expect historian().get("{study.path}/bills").json_at("items")
      == `[{"id":1,"reference":"INV-1","issued_on":"2026-12-01","amount":120.000,"currency":"GBP"}]`
    expect study.draft()
      .text_at("letter")
      .ends_with("\n\n- 1r: in place of a - 9r, from delivery D-1\n")
    expect study.record("F-1").status() == 201 and states_in(study, 1) == ["awaited"]
  })
}

// ## Follow-ups from before there were runs

const older_order: Str = """
  Please photograph 3 sides of Hunt 214. The numbers are those of your own numbering (pencil).

  - 1r
  - 1v
  - 2r

  """

const older_reminder: Str = """
  This is a reminder of 3 sides of Hunt 214. These are already on order, and aren't being ordered again. The numbers are those of your own numbering (pencil).

  - 1r: see F-1, sent on 2027-01-08
  - 1v: see F-1, sent on 2027-01-08
  - 2r: see F-1, sent on 2027-01-08

  """

// These are the rows that the earlier build saved. F-1 ordered 1r to 2r, a flagged image came, and
// F-2 reminded of all three sides.
fn older_follow_ups() -> List<Sql> {
  sides = `[{"face":"recto","folio":"1r","wording":"1r","position":1,"kind":"new"},`
    + `{"face":"verso","folio":"1v","wording":"1v","position":1,"kind":"new"},`
    + `{"face":"recto","folio":"2r","wording":"2r","position":2,"kind":"new"}]`
  trail = `{"numbering":"pencil","numbers":["1","2","3"],"last_image_id":0,"sides":[`
    + `{"face":"recto","position":1},{"face":"verso","position":1},{"face":"recto","position":2}]}`
  reminded = sides.replace(`"new"`, `"reminder","follow_up_id":1`)
  later_trail = trail.replace(`"last_image_id":0`, `"last_image_id":1`)
  [
    """
      insert into library (name) values ('Bodleian');
      insert into manuscript (library_id, shelfmark, library_numbering) values (1, 'Hunt 214', 'pencil');
      insert into leaf select 1, n, jsonb_build_object('pencil', n::text) from generate_series(1, 3) n;
      insert into image_order (manuscript_id, reference, numbering) values (1, 'March', 'pencil');
      insert into passage (manuscript_id, order_id, title, ranges) values (1, 1, 'A', array['1r-2r']);
      insert into delivery (manuscript_id, reference) values (1, 'D-1');
      insert into image (manuscript_id, delivery_id, file, label) values (1, 1, 'a.tif', '9r')
      """,
    """
      insert into follow_up (manuscript_id, reference, sent_on, letter, sides, counts, trail) values
      (1, 'F-1', '2027-01-08', {older_order}, {sides}::jsonb,
        jsonb_build_object('new', 3, 'retake', 0, 'reminder', 0), {trail}::jsonb),
      (1, 'F-2', '2027-01-08', {older_reminder}, {reminded}::jsonb,
        jsonb_build_object('new', 0, 'retake', 0, 'reminder', 3), {later_trail}::jsonb)
      """,
  ]
}

fn with_older_follow_ups(scene: fn(Study)) {
  with_older_data(:before_invisible_marks, older_follow_ups(), () => {
    scene(Study { path: "/manuscripts/1", librarian: historian(), assistant: historian() })
  })
}

test "an older follow-up keeps its lines, and is reminded of in one" {
  with_older_follow_ups(study => {
    expect historian().get("{study.path}/follow-ups/1").text_at("letter") == older_order
    expect historian().get("{study.path}/follow-ups/2").text_at("letter") == older_reminder
    expect outline(study)
      == ["This is a reminder of 3 sides", "- 1r-2r: see F-1, sent on 2027-01-08"]
  })
}

test "an older reminder goes by the follow-up that it names" {
  with_older_follow_ups(study => {
    expect study.librarian.put("{study.path}/images/1/label", `{"label":"1v"}`).status() == 204
    study.mark_unreadable(1)
    expect states_in(study, 2) == ["awaited", "unreadable", "awaited"]
    expect drafted(study) == ["1r reminder 1", "1v retake", "2r reminder 1"]
  })
}

test "an older reminder is unordered once the follow-up that it names is removed" {
  with_older_follow_ups(study => {
    expect historian().delete("{study.path}/follow-ups/1").status() == 204
    expect states_in(study, 2) == List<Text>.filled(3, "unordered")
    expect outline(study) == ["Please photograph 3 sides", "- 1r-2r"]
  })
}
