// Compares the whole server with a plain model, which uses none of the program's code. It has only
// five numbers, so that they're often repeated, skipped and out of order.
import json
import keys
import random
import server/scenarios { Reply }
import ./scene { Study, column, historian, with_server }

with scenarios
with Keys, keys.KeyChecks = scene.test_keys()

// The model knows a number by its index in this list.
const numbers: [Str] = ["1", "2", "2bis", "3", "4"]

data Leaf { catalog: Int?, pencil: Int? }

// A name or a place is twice a leaf's number or position, and one more for its verso.
fn spell(name: Int) -> Text { "{numbers[name / 2]}{if name % 2 == 0 { "r" } else { "v" }}" }

data Photo { id: Int, numbering: Text?, names: List<Int>, is_readable: Bool, chosen: Int? = none }
data Wish { id: Int, ranges: List<(Int, Int)>, chosen: Map<Int, List<Int>> = Map() }
data Model { leaves: List<Leaf>, wishes: List<Wish> = [], photos: List<Photo> = [] }

fn Model.positions(self, numbering: Str?, number: Int) -> List<Int> {
  var found = List<Int>()
  for at, leaf in @leaves {
    in_catalog = numbering != "pencil" and leaf.catalog == number
    in_pencil = numbering != "catalog" and leaf.pencil == number
    if in_catalog or in_pencil { found.push(at + 1) }
  }

  found
}

// The places where the photograph might begin.
fn Model.starts(self, photo: Photo) -> List<Int> {
  List.filled_by(@leaves.size * 2, at => at + 2).filter(start => {
    for at, name in photo.names {
      place = start + at
      if place % 2 != name % 2 { return false }
      if not @positions(photo.numbering, name / 2).has(place / 2) { return false }
    }

    true
  })
}

fn Model.start(self, photo: Photo) -> Int? {
  is_clear = photo.names.all(name => @positions(photo.numbering, name / 2).size == 1)
  if is_clear { @starts(photo).first() } else { photo.chosen }
}

fn Model.photos_of(self, place: Int) -> List<Photo> {
  @photos.filter(photo => {
    @start(photo) is some(start) and start <= place < start + photo.names.size
  })
}

fn Model.holds(self, place: Int) -> Bool { @photos_of(place).any(photo => photo.is_readable) }

// An inserted leaf's number is only expected where a range ends on it, or a leaf has it.
fn Model.names(self, wish: Wish) -> List<Int> {
  var names = List<Int>()
  for (first, last) in wish.ranges {
    for name in first..=last {
      number = name / 2
      is_expected = number == first / 2 or number == last / 2 or numbers[number] != "2bis"
      if is_expected or @positions("catalog", number).size > 0 { names.push(name) }
    }
  }

  names
}

fn in_order(items: [Int]) -> List<Int> { Set.of(items).keys().sorted() }

fn Model.places(self, wish: Wish) -> List<Int> {
  var places = List<Int>()
  for name in @names(wish) {
    fitting = @positions("catalog", name / 2)
    meant: List<Int> = if fitting.size == 1 { fitting } else { wish.chosen.get(name / 2) else [] }
    for position in meant {
      places.push(position * 2 + name % 2)
      if meant.size > 1 { places.push(position * 2 + 1 - name % 2) }
    }
  }

  in_order(places)
}

fn Model.open_numbers(self, wish: Wish) -> List<Int> {
  in_order(@names(wish).map(name => name / 2))
    .filter(number => @positions("catalog", number).size != 1 and not wish.chosen.has(number))
}

fn Model.status(self, wish: Wish) -> Text {
  if @open_numbers(wish).size > 0 { return "flagged" }
  if @places(wish).is_empty() { return "empty" }
  if @places(wish).all(place => @holds(place)) { "complete" } else { "incomplete" }
}

// ## What the server has to say

fn places_at(reply: Reply, list: Str) -> List<Int> {
  List.filled_by(reply.int_at("{list}.size"), at => {
    face = if reply.text_at("{list}.{at}.face") == "recto" { 0 } else { 1 }
    reply.int_at("{list}.{at}.position") * 2 + face
  })
}

fn Model.expect_passages(self, study: Study) {
  listed = historian().get("{study.path}/passages")
  expect column(listed, "items", "id") == @wishes.map(wish => "{wish.id}")
  for at, wish in @wishes {
    (places, unsettled) = (@places(wish), @open_numbers(wish).map(number => "{numbers[number]}"))
    expect listed.text_at("items.{at}.status") == @status(wish)
    expect listed.int_at("items.{at}.sides_held") == places.count(place => @holds(place))
    expect listed.int_at("items.{at}.sides_missing") == places.count(place => not @holds(place))
    expect listed.json_at("items.{at}.unsettled") == json.encode(unsettled)
  }
}

fn Model.expect_sides(self, study: Study, wish: Wish) {
  listed = historian().get("{study.path}/passages/{wish.id}/sides")
  expect places_at(listed, "items") == @places(wish)
  for at, place in @places(wish) {
    expect listed.json_at("items.{at}.is_held") == "{@holds(place)}"
    expect column(listed, "items.{at}.images", "id") == @photos_of(place).map(each => "{each.id}")
    expect column(listed, "items.{at}.images", "is_readable")
      == @photos_of(place).map(each => "{each.is_readable}")
  }
}

fn Model.expect_follow_up(self, study: Study) {
  missing = in_order(@wishes.flat_map(wish => @places(wish))).filter(place => not @holds(place))
  draft = historian().get("{study.path}/follow-up")
  expect places_at(draft, "sides") == missing

  wordings = column(draft, "sides", "wording")
  for at, place in missing {
    number = @leaves[place / 2 - 1].pencil else continue
    name = spell(number * 2 + place % 2)
    expect wordings[at].starts_with(name)
    expect (wordings[at] == name) == (@positions("pencil", number).size == 1)
  }

  if missing.size > 0 {
    items = wordings.map(wording => "- {wording}\n").join("")
    expect draft.text_at("letter").cut_text("\n\n").1 == items
  }

  wishes = @wishes.filter(wish => @status(wish) == "flagged").map(wish => wish.id)
  photos = @photos.filter(each => each.is_readable and @start(each) is none).map(each => each.id)
  expect draft.json_at("flagged_passages") == json.encode(wishes)
  expect draft.json_at("flagged_images") == json.encode(photos)
  expect draft.json_at("is_final") == "{wishes.size + photos.size == 0}"
}

fn Model.expect_agreement(self, edit rng: random.Rng, study: Study) {
  @expect_passages(study)
  if rng.choice(@wishes) is some(wish) { @expect_sides(study, wish) }
  @expect_follow_up(study)

  unplaced = @photos.count(photo => @start(photo) is none)
  expect historian().get("{study.path}/flags").int_at("total")
    == @wishes.sum(wish => @open_numbers(wish).size) + unplaced
}

// ## Steps, each taken in both the server and the model

fn some_number(edit rng: random.Rng) -> Int? {
  if rng.below(6) == 0 { none } else { rng.below(numbers.size) }
}

fn written(number: Int?) -> Text {
  if number is some(found) { numbers[found] } else { "" }
}

fn Model.bind(edit rng: random.Rng, study: Study) -> Model {
  var leaves = List<Leaf>()
  for _ in 0..4 {
    leaves.push(Leaf { catalog: some_number(edit rng), pencil: some_number(edit rng) })
  }

  leaves.insert(rng.below(5), Leaf { catalog: some_number(edit rng), pencil: 1 })
  study.enter_table(leaves.map(leaf => "{written(leaf.catalog)}/{written(leaf.pencil)}").join(" "))
  Model { leaves }
}

fn Model.order(edit self, edit rng: random.Rng, study: Study) {
  var ranges = List<(Int, Int)>()
  for _ in 0..=rng.below(3) {
    first = rng.below(2 * numbers.size)
    ranges.push((first, min(first + rng.below(6), 2 * numbers.size - 1)))
  }

  spelled = ranges.map(((first, last)) => "{spell(first)}-{spell(last)}").join(" ")
  @wishes.push(Wish { id: study.order("{@wishes.size}", [spelled])[0], ranges })
}

fn Model.deliver(edit self, edit rng: random.Rng, study: Study) {
  var names: List<Int> = [rng.below(2 * numbers.size)]
  if names[0] % 2 == 1 and rng.below(3) > 0 { names.push(2 * rng.below(numbers.size)) }

  numbering: Text? = match rng.below(4) {
    0 => none
    1 => "catalog"
    else => "pencil"
  }

  label = names.map(name => spell(name)).join("-")
  id = study.deliver("{@photos.size}", [label], numbering)[0]
  is_readable = rng.below(4) > 0
  if not is_readable { study.mark_unreadable(id) }
  @photos.push(Photo { id, numbering, names, is_readable })
}

// Settles the first flag that can be settled.
fn Model.settle(edit self, edit rng: random.Rng, study: Study) {
  for at in 0..@wishes.size {
    number = @open_numbers(@wishes[at]).first() else continue
    var chosen = @positions("catalog", number)
    rng.shuffle(edit chosen)
    chosen.truncate(1 + rng.below(2))
    expect study.settle(study.assistant, chosen).status() == 204
    @wishes[at].chosen[number] = chosen
    return
  }

  var offset = 0
  for at in 0..@photos.size {
    if @start(@photos[at]) is not none { continue }
    if rng.choice(@starts(@photos[at])) is some(start) {
      expect study.settle(study.librarian, [start / 2], offset).status() == 204
      @photos[at].chosen = start
      return
    }

    offset += 1
  }
}

test "the server agrees with a plain model, after every step" {
  set_time_limit(120s)
  var rng = random.new(u64(each(0..24)))
  with_server(() => {
    study = Study("Hunt")
    var model = Model.bind(edit rng, study)
    for _ in 0..30 {
      match rng.below(6) {
        0 => model.order(edit rng, study)
        1 | 2 => model.settle(edit rng, study)
        else => model.deliver(edit rng, study)
      }

      model.expect_agreement(edit rng, study)
    }
  })
}
