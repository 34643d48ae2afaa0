// Compares the whole server with a plain model, which uses none of the program's code. It has only
// five numbers, so that they're often repeated, skipped and out of order.
import json
import keys
import random
import server/scenarios { Reply }
import ./scene { Study, column, delivery_of, follow_up_of, historian, with_server }

with scenarios
with Keys, keys.KeyChecks = scene.test_keys()

// The model knows a number by its index in this list.
const numbers: [Str] = ["1", "2", "2bis", "3", "4"]

data Leaf { catalog: Int?, pencil: Int? }

// A name or a place is twice a leaf's number or position, and one more for its verso.
fn spell(name: Int) -> Text { "{numbers[name / 2]}{if name % 2 == 0 { "r" } else { "v" }}" }
fn label_of(names: [Int]) -> Text { names.map(name => spell(name)).join("-") }

data Photo {
  id: Int,
  delivery: Int,
  file: Text,
  reference: Text,
  numbering: Text?,
  names: List<Int>,
  is_readable: Bool = true,
}

data Wish { id: Int, ranges: List<(Int, Int)> }
type Flag = number(wish: Int, number: Int) | photo(Photo)

// What a person had in front of them: a label, and each choice with the leaves that it stands for.
data Seen { label: Text, choices: Map<Int, List<Leaf>>, lacks_the_catalog: Bool = false }
data Answer { seen: Seen, positions: List<Int> }

// A follow-up, with the table and the photographs that there were when it was recorded.
data Posted {
  id: Int,
  reference: Text,
  draft: Reply,
  places: List<Int>,
  kinds: List<Text>,
  reminded_of: Map<Int, Int?>,  // the id of the follow-up that each place names
  leaves: List<Leaf>,
  earlier_photos: List<Int>,
}

data Model {
  leaves: List<Leaf> = [],
  last_table: List<Leaf> = [],
  wishes: List<Wish> = [],
  photos: List<Photo> = [],
  posted: List<Posted> = [],
  answers: Map<Text, Answer> = Map(),  // by the flag's path
}

fn Flag.path(self) -> Text {
  match self {
    :number(wish, number) => "passages/{wish}/settlements/{numbers[number]}"
    :photo(photo) => "images/{photo.id}/settlement"
  }
}

fn Model.positions(self, numbering: Str?, number: Int) -> List<Int> {
  var found = List<Int>()
  for at, leaf in @leaves {
    in_catalog = numbering != "pencil" and leaf.catalog == number
    in_pencil = numbering != "catalog" and leaf.pencil == number
    if in_catalog or in_pencil { found.push(at + 1) }
  }

  found
}

// The places where the photograph might begin.
fn Model.starts(self, photo: Photo) -> List<Int> {
  List.filled_by(@leaves.size * 2, at => at + 2).filter(start => {
    for at, name in photo.names {
      place = start + at
      if place % 2 != name % 2 { return false }
      if not @positions(photo.numbering, name / 2).has(place / 2) { return false }
    }

    true
  })
}

fn Model.seen(self, flag: Flag) -> Seen {
  match flag {
    :number(_, number) => Seen {
      label: numbers[number],
      choices: Map.of(@positions("catalog", number), at => (at, copy @leaves[at - 1..at])),
      lacks_the_catalog: @leaves.all(leaf => leaf.catalog is none),
    }
    :photo(photo) => Seen {
      label: "{label_of(photo.names)} in {photo.numbering else "any"}",
      choices: Map.of(@starts(photo), start => {
        (start / 2, copy @leaves[start / 2 - 1..start / 2 - 1 + photo.names.size])
      }),
    }
  }
}

fn Model.chosen(self, flag: Flag) -> List<Int>? {
  answer = try @answers.get(flag.path())
  if answer.seen == @seen(flag) { answer.positions } else { none }
}

fn Model.is_clear(self, photo: Photo) -> Bool {
  photo.names.all(name => @positions(photo.numbering, name / 2).size == 1)
    and @starts(photo).size == 1
}

fn Model.start(self, photo: Photo) -> Int? {
  if @is_clear(photo) { return @starts(photo)[0] }
  @chosen(:photo(photo)).map(positions => positions[0] * 2 + photo.names[0] % 2)
}

fn Model.photos_of(self, place: Int) -> List<Photo> {
  @photos.filter(photo => {
    @start(photo) is some(start) and start <= place < start + photo.names.size
  })
}

fn Model.holds(self, place: Int) -> Bool { @photos_of(place).any(photo => photo.is_readable) }

// An inserted leaf's number is only expected where a range ends on it, or a leaf has it.
fn Model.names(self, wish: Wish) -> List<Int> {
  var names = List<Int>()
  for (first, last) in wish.ranges {
    for name in first..=last {
      number = name / 2
      is_expected = number == first / 2 or number == last / 2 or numbers[number] != "2bis"
      if is_expected or @positions("catalog", number).size > 0 { names.push(name) }
    }
  }

  names
}

fn in_order(items: [Int]) -> List<Int> { Set.of(items).keys().sorted() }

fn Model.places(self, wish: Wish) -> List<Int> {
  var places = List<Int>()
  for name in @names(wish) {
    fitting = @positions("catalog", name / 2)
    chosen = @chosen(:number(wish.id, name / 2))
    meant: List<Int> = if fitting.size == 1 { fitting } else { chosen else [] }
    for position in meant {
      places.push(position * 2 + name % 2)
      if meant.size > 1 { places.push(position * 2 + 1 - name % 2) }
    }
  }

  in_order(places)
}

fn Model.unclear_numbers(self, wish: Wish) -> List<Int> {
  in_order(@names(wish).map(name => name / 2))
    .filter(number => @positions("catalog", number).size != 1)
}

fn Model.open_numbers(self, wish: Wish) -> List<Int> {
  @unclear_numbers(wish).filter(number => @chosen(:number(wish.id, number)) is none)
}

fn Model.flags(self, is_settled: Bool) -> List<Flag> {
  var flags = List<Flag>()
  for wish in @wishes {
    for number in @unclear_numbers(wish) { flags.push(:number(wish.id, number)) }
  }

  for photo in @photos {
    if not @is_clear(photo) { flags.push(:photo(photo)) }
  }

  flags.filter(flag => (@chosen(flag) is not none) == is_settled)
}

fn Model.status(self, wish: Wish) -> Text {
  if @open_numbers(wish).size > 0 { return "flagged" }
  if @places(wish).is_empty() { return "empty" }
  if @places(wish).all(place => @holds(place)) { "complete" } else { "incomplete" }
}

fn Model.passed_over(self, wish: Wish) -> List<Int> {
  List.filled_by(@leaves.size, at => at + 1).filter(position => {
    if @leaves[position - 1].catalog is not none { return false }
    before =
      @leaves[..position - 1].find_last_where(leaf => leaf.catalog is not none) else return false
    after = @leaves[position..].find_where(leaf => leaf.catalog is not none) else return false
    @places(wish).has((before + 1) * 2 + 1) and @places(wish).has((position + after + 1) * 2)
  })
}

fn Model.missing(self) -> List<Int> {
  in_order(@wishes.flat_map(wish => @places(wish))).filter(place => not @holds(place))
}

// Where the side is now that the follow-up had at this place.
fn Model.trace(self, posted: Posted, place: Int) -> Int? {
  pencil = posted.leaves[place / 2 - 1].pencil
  if pencil is some(number) and posted.leaves.count(leaf => leaf.pencil == number) == 1 {
    [position] = @positions("pencil", number) else return none
    return position * 2 + place % 2
  }

  if @leaves.map(leaf => leaf.pencil) == posted.leaves.map(leaf => leaf.pencil) {
    place
  } else {
    none
  }
}

fn Model.state(self, posted: Posted, sent: Int) -> Text {
  place = @trace(posted, sent) else return "untraced"
  if @holds(place) { return "received" }
  if not @wishes.any(wish => @places(wish).has(place)) { return "unwanted" }
  named = @posted.first_where(other => other.id == posted.reminded_of[sent])
  goes_by = named else posted
  if @photos_of(place).any(photo => not goes_by.earlier_photos.has(photo.id)) {
    "unreadable"
  } else if posted.reminded_of[sent] is not none and named is none {
    "unordered"
  } else {
    "awaited"
  }
}

fn Model.awaited_in(self, place: Int) -> Posted? {
  @posted.first_where(posted => {
    posted.places.any(sent => @trace(posted, sent) == place and @state(posted, sent) == "awaited")
  })
}

const kinds: [Str] = ["new", "retake", "reminder"]

fn Model.kind(self, place: Int) -> Text {
  if @awaited_in(place) is not none { return "reminder" }
  if @photos_of(place).any(photo => not photo.is_readable) { "retake" } else { "new" }
}

fn Model.remark(self, place: Int) -> Text {
  if @awaited_in(place) is some(posted) { return ": see {posted.reference}, sent on 2027-01-08" }
  photo = @photos_of(place).last() else return ""
  ": in place of {photo.file}, from delivery {photo.reference}"
}

// ## What the server has to say

fn places_at(reply: Reply, list: Str) -> List<Int> {
  List.filled_by(reply.int_at("{list}.size"), at => {
    face = if reply.text_at("{list}.{at}.face") == "recto" { 0 } else { 1 }
    reply.int_at("{list}.{at}.position") * 2 + face
  })
}

fn Model.expect_passages(self, study: Study) {
  listed = historian().get("{study.path}/passages")
  expect column(listed, "items", "id") == @wishes.map(wish => "{wish.id}")
  for at, wish in @wishes {
    (places, unsettled) = (@places(wish), @open_numbers(wish).map(number => "{numbers[number]}"))
    expect listed.text_at("items.{at}.status") == @status(wish)
    expect listed.int_at("items.{at}.sides_held") == places.count(place => @holds(place))
    expect listed.int_at("items.{at}.sides_missing") == places.count(place => not @holds(place))
    expect listed.json_at("items.{at}.unsettled") == json.encode(unsettled)
    expect listed.json_at("items.{at}.passed_over") == json.encode(@passed_over(wish))
  }
}

fn Model.expect_sides(self, study: Study, wish: Wish) {
  listed = historian().get("{study.path}/passages/{wish.id}/sides")
  expect places_at(listed, "items") == @places(wish)
  for at, place in @places(wish) {
    expect listed.json_at("items.{at}.is_held") == "{@holds(place)}"
    expect column(listed, "items.{at}.images", "id") == @photos_of(place).map(each => "{each.id}")
    expect column(listed, "items.{at}.images", "is_readable")
      == @photos_of(place).map(each => "{each.is_readable}")
  }
}

const openings: [Str] = ["Please photograph", "Please retake", "This is a reminder of"]

// The library's name for the place, if it has that name for no other.
fn Model.bare_name(self, place: Int) -> Int? {
  number = try @leaves[place / 2 - 1].pencil
  if @positions("pencil", number).size == 1 { number * 2 + place % 2 } else { none }
}

// Whether counting from the one's name to the other's leads through just the places between them.
// A count takes in 2bis only if some leaf has it.
fn Model.is_run(self, first: Int, last: Int) -> Bool {
  (some(from), some(to)) = (@bare_name(first), @bare_name(last)) else return false
  var counted = List<Int?>()
  for name in from..=to {
    if numbers[name / 2] != "2bis" or @positions("pencil", name / 2).size > 0 { counted.push(name) }
  }

  counted == List.filled_by(last - first + 1, at => @bare_name(first + at))
}

fn Model.lines(self, kind: Str, missing: [Int], wordings: [Text]) -> List<Text> {
  var lines = List<Text>(), done = 0
  for at, first in missing {
    if first <= done or @kind(first) != kind { continue }
    done = first
    while missing.has(done + 1)
        and @kind(done + 1) == kind
        and @remark(done + 1) == @remark(first)
        and @is_run(first, done + 1) {
      done += 1
    }

    ending = if done > first { "-{wordings[at + done - first]}" } else { "" }
    lines.push("- {wordings[at]}{ending}{@remark(first)}")
  }

  lines
}

fn Model.expect_letter(self, letter: Str, missing: [Int], wordings: [Text]) {
  var paragraphs = "{letter}\n".split_text("\n\n").map(paragraph => "{paragraph}")
  for nth, kind in kinds {
    count = missing.count(place => @kind(place) == kind)
    if count == 0 { continue }
    expect paragraphs.remove(0).starts_with("{openings[nth]} {count} side")
    expect paragraphs.remove(0) == @lines(kind, missing, wordings).join("\n")
  }

  expect paragraphs == [""]
}

fn Model.expect_follow_up(self, study: Study) {
  missing = @missing()
  draft = historian().get("{study.path}/follow-up")
  expect places_at(draft, "sides") == missing

  wordings = column(draft, "sides", "wording")
  for at, place in missing {
    number = @leaves[place / 2 - 1].pencil else continue
    name = spell(number * 2 + place % 2)
    expect wordings[at].starts_with(name)
    expect (wordings[at] == name) == (@positions("pencil", number).size == 1)
  }

  expect column(draft, "sides", "kind") == missing.map(place => @kind(place))
  expect json.parse(draft.body).at("sides").items().map(side => side.at("follow_up_id").opt_int())
    == missing.map(place => @awaited_in(place)?.id)
  if missing.size > 0 { @expect_letter(draft.text_at("letter"), missing, wordings) }

  wishes = @wishes.filter(wish => @status(wish) == "flagged").map(wish => wish.id)
  open = @flags(is_settled: false)
  photos = open.filter_map(flag => if flag is :photo(photo) { some(photo.id) } else { none })
  expect draft.json_at("flagged_passages") == json.encode(wishes)
  expect draft.json_at("flagged_images") == json.encode(photos)
  expect draft.json_at("is_final") == "{open.is_empty()}"
}

fn Model.expect_list_of_sent(self, study: Study) {
  listed = historian().get("{study.path}/follow-ups")
  expect column(listed, "items", "reference") == @posted.map(posted => posted.reference)
  for at, posted in @posted {
    expect listed.int_at("items.{at}.awaited")
      == posted.places.count(sent => @state(posted, sent) == "awaited")
    for kind in kinds {
      expect listed.int_at("items.{at}.counts.{kind}") == posted.kinds.count(each => each == kind)
    }
  }
}

fn Model.expect_sent(self, study: Study, posted: Posted) {
  kept = historian().get("{study.path}/follow-ups/{posted.id}")
  expect kept.text_at("letter") == posted.draft.text_at("letter")
  expect kept.int_at("sides.size") == posted.places.size
  for at, sent in posted.places {
    expect kept.json_at("sides.{at}")
      == posted.draft.json_at("sides.{at}").replace("}", ",\"state\":\"{@state(posted, sent)}\"}")
  }
}

fn Model.expect_flags(self, study: Study, is_settled: Bool) {
  listed = historian().get("{study.path}/flags?settled={is_settled}")
  flags = @flags(is_settled)
  expect listed.int_at("total") == flags.size
  for at, flag in flags.first_items(50) {
    match flag {
      :number(wish, number) => {
        expect listed.int_at("items.{at}.passage_id") == wish
        expect listed.text_at("items.{at}.number") == numbers[number]
      }
      :photo(photo) => expect listed.int_at("items.{at}.image_id") == photo.id
    }

    expect column(listed, "items.{at}.candidates", "position")
      == @seen(flag).choices.map((position, _) => "{position}")
  }
}

fn Model.expect_agreement(self, edit rng: random.Rng, study: Study) {
  @expect_passages(study)
  if rng.choice(@wishes) is some(wish) { @expect_sides(study, wish) }
  @expect_follow_up(study)
  if rng.choice(@posted) is some(posted) {
    @expect_list_of_sent(study)
    @expect_sent(study, posted)
  }

  @expect_flags(study, is_settled: rng.below(2) == 0)
}

// ## Steps, each taken in both the server and the model

fn some_number(edit rng: random.Rng) -> Int? {
  if rng.below(6) == 0 { none } else { rng.below(numbers.size) }
}

fn written(number: Int?) -> Text {
  if number is some(found) { numbers[found] } else { "" }
}

fn some_leaf(edit rng: random.Rng) -> Leaf {
  Leaf { catalog: some_number(edit rng), pencil: some_number(edit rng) }
}

// A table needs a leaf that the library has numbered.
fn Model.enter_table(edit self, edit rng: random.Rng, study: Study, take leaves: List<Leaf>) {
  if leaves.all(leaf => leaf.pencil is none) {
    leaves.insert(rng.below(leaves.size + 1), Leaf { ..some_leaf(edit rng), pencil: 0 })
  }

  study.enter_table(leaves.map(leaf => "{written(leaf.catalog)}/{written(leaf.pencil)}").join(" "))
  @last_table = replace(edit @leaves, leaves)
}

// Most corrections are small, so that some settlements outlast them. One undoes the last.
fn Model.correct_table(edit self, edit rng: random.Rng, study: Study) {
  var leaves = copy @leaves
  at = rng.below(leaves.size)
  match rng.below(7) {
    0 => leaves.swap(at, rng.below(leaves.size))
    1 => leaves[at].catalog = some_number(edit rng)
    2 => leaves[at].pencil = some_number(edit rng)
    3 => leaves.insert(at + rng.below(2), some_leaf(edit rng))
    4 => _ = leaves.remove(at)
    5 => for edit leaf in leaves { leaf.catalog = none }
    else => leaves = copy @last_table
  }

  @enter_table(edit rng, study, leaves)
}

fn Model.order(edit self, edit rng: random.Rng, study: Study, reference: Str) {
  var ranges = List<(Int, Int)>()
  for _ in 0..=rng.below(3) {
    first = rng.below(2 * numbers.size)
    ranges.push((first, min(first + rng.below(6), 2 * numbers.size - 1)))
  }

  spelled = ranges.map(((first, last)) => "{spell(first)}-{spell(last)}").join(" ")
  @wishes.push(Wish { id: study.order(reference, [spelled])[0], ranges })
}

fn Model.withdraw(edit self, edit rng: random.Rng, study: Study) {
  if @wishes.is_empty() { return }
  wish = @wishes.remove(rng.below(@wishes.size))
  expect historian().delete("{study.path}/passages/{wish.id}").status() == 204
}

fn some_numbering(edit rng: random.Rng) -> Text? {
  match rng.below(4) {
    0 => none
    1 => "catalog"
    else => "pencil"
  }
}

// Most openings are of two leaves that do face each other, which chance alone would seldom give.
fn Model.some_names(self, edit rng: random.Rng, numbering: Str?) -> List<Int> {
  if rng.below(2) == 0 { return [rng.below(2 * numbers.size)] }
  if rng.below(4) == 0 {
    return [2 * rng.below(numbers.size) + 1, 2 * rng.below(numbers.size)]
  }

  at = rng.below(@leaves.size)
  pair = [@leaves.get(at), @leaves.get(at + 1)].map(leaf => {
    (if numbering == "catalog" { leaf?.catalog } else { leaf?.pencil }) else rng.below(numbers.size)
  })

  [pair[0] * 2 + 1, pair[1] * 2]
}

fn Model.deliver(edit self, edit rng: random.Rng, study: Study, reference: Str) {
  numbering = some_numbering(edit rng)
  sent = List.filled_by(1 + rng.below(3), _ => @some_names(edit rng, numbering))
  @send(study, reference, numbering, sent)
}

fn Model.send(edit self, study: Study, reference: Str, numbering: Str?, sent: [List<Int>]) {
  labels = sent.map(names => label_of(names))
  body = delivery_of(reference, labels.map(label => label[..]), numbering)
  reply = study.librarian.post("{study.path}/deliveries", body)
  for at, names in sent {
    id = reply.int_at("image_ids.{at}")
    file = "{reference}-{at}.tif"
    @photos.push(Photo { id, delivery: reply.int_at("id"), file, reference, numbering, names })
  }
}

// The librarian tries first. If an image has a mark, it takes the historian.
fn Model.remove_delivery(edit self, edit rng: random.Rng, study: Study) {
  delivery = rng.choice(@photos)?.delivery else return
  path = "{study.path}/deliveries/{delivery}"
  has_marks = @photos.any(photo => photo.delivery == delivery and not photo.is_readable)
  expect study.librarian.delete(path).status() == if has_marks { 409 } else { 204 }
  if has_marks { expect historian().delete(path).status() == 204 }
  @photos.retain(photo => photo.delivery != delivery)
}

// Some corrections change only the numbering, or only the face, and so keep the same candidates.
fn Model.correct_label(edit self, edit rng: random.Rng, study: Study) {
  if @photos.is_empty() { return }
  at = rng.below(@photos.size)
  var photo = @photos[at]
  match rng.below(3) {
    0 => photo.numbering = some_numbering(edit rng)
    1 => photo.names = [photo.names[0] ^ 1]
    else => photo.names = @some_names(edit rng, photo.numbering)
  }

  body = json.object().put("numbering", photo.numbering).put("label", label_of(photo.names))
  expect study.librarian.put("{study.path}/images/{photo.id}/label", body.finish()).status() == 204
  @photos[at] = photo
}

fn Model.mark(edit self, edit rng: random.Rng, study: Study) {
  if @photos.is_empty() { return }
  edit photo = @photos[rng.below(@photos.size)]
  study.mark_unreadable(photo.id)
  photo.is_readable = false
}

fn Model.clear_mark(edit self, study: Study) {
  edit photo = @photos.first_where(each => not each.is_readable) else return
  expect study.assistant.delete("{study.path}/images/{photo.id}/unreadable").status() == 204
  photo.is_readable = true
}

// Answers a flag, with one of an image's leaves or any set of a number's. An image that fits no
// leaf has no answer, nor has a number with no table.
fn Model.settle(edit self, edit rng: random.Rng, study: Study, is_settled: Bool) {
  flags = @flags(is_settled)
  if flags.is_empty() { return }
  offset = rng.below(flags.size)
  (flag, seen) = (flags[offset], @seen(flags[offset]))
  var positions = seen.choices.keys()
  rng.shuffle(edit positions)
  positions.truncate(if flag is :photo(_) { 1 } else { rng.below(positions.size + 1) })
  if flag is :photo(_) and positions.is_empty() { return }

  who = if flag is :photo(_) { study.librarian } else { study.assistant }
  status = study.settle(who, positions, offset, is_settled).status()
  expect status == if seen.lacks_the_catalog { 409 } else { 204 }
  if status == 204 { @answers[flag.path()] = Answer { seen, positions } }
}

fn Model.reopen(edit self, edit rng: random.Rng, study: Study) {
  path = (rng.choice(@flags(is_settled: true)) else return).path()
  expect study.assistant.delete("{study.path}/{path}").status() == 204
  _ = @answers.swap_remove(path)
}

// The draft that the historian read may be some steps old.
fn Model.record(edit self, study: Study, reference: Str, draft: Reply) {
  (places, now) = (@missing(), study.draft())
  reply =
    historian().post("{study.path}/follow-ups", follow_up_of(reference, draft.text_at("basis")))
  if now.json_at("sides") != draft.json_at("sides")
      or (places.size > 0 and now.text_at("letter") != draft.text_at("letter")) {
    expect reply.text_at("code") == "draft_changed"
  } else if places.is_empty() {
    expect reply.text_at("code") == "nothing_missing"
  } else {
    @posted.push(Posted {
      id: reply.int_at("id"),
      reference,
      draft,
      places,
      kinds: places.map(place => @kind(place)),
      reminded_of: Map.of(places, place => (place, @awaited_in(place)?.id)),
      leaves: @leaves,
      earlier_photos: @photos.map(photo => photo.id),
    })
  }
}

fn Model.remove_follow_up(edit self, edit rng: random.Rng, study: Study) {
  if @posted.is_empty() { return }
  posted = @posted.remove(rng.below(@posted.size))
  expect historian().delete("{study.path}/follow-ups/{posted.id}").status() == 204
}

// The library answers with a side that's missing, and the image can't be read.
fn Model.deliver_blurred(edit self, edit rng: random.Rng, study: Study, reference: Str) {
  missing = @missing()
  place = rng.choice(missing) else return
  number = @leaves[place / 2 - 1].pencil else return
  @send(study, reference, "pencil", [[number * 2 + place % 2]])
  edit photo = @photos[@photos.size - 1]
  study.mark_unreadable(photo.id)
  photo.is_readable = false
}

test "the server agrees with a plain model, after every step" {
  set_time_limit(240s)
  var rng = random.new(u64(each(0..24)))
  with_server(() => {
    study = Study("Hunt")
    var model = Model {}
    model.enter_table(edit rng, study, List.filled_by(6, _ => some_leaf(edit rng)))
    var last_read = study.draft()
    for step in 0..80 {
      match rng.below(34) {
        0..=2 => model.order(edit rng, study, "{step}")
        3..=5 => model.deliver(edit rng, study, "{step}")
        6..=14 => model.settle(edit rng, study, is_settled: false)
        15 => model.settle(edit rng, study, is_settled: true)
        16 => model.reopen(edit rng, study)
        17..=19 => model.correct_table(edit rng, study)
        20 | 21 => model.correct_label(edit rng, study)
        22 => model.mark(edit rng, study)
        23 => model.clear_mark(study)
        24 => model.withdraw(edit rng, study)
        25 => model.remove_delivery(edit rng, study)
        26 | 27 => model.deliver_blurred(edit rng, study, "{step}")
        28..=30 => model.record(study, "{step}", study.draft())
        31 | 32 => model.record(study, "{step}", last_read)
        else => model.remove_follow_up(edit rng, study)
      }

      model.expect_agreement(edit rng, study)
      if step % 3 == 0 { last_read = study.draft() }
    }
  })
}
