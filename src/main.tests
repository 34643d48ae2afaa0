// Compares the whole server with a plain model, which uses none of the program's code. It has only
// four numbers, so that they're often repeated, skipped and out of order.
import keys
import random
import server/scenarios
import ./scene { Study, column, historian, with_server }

with scenarios
with Keys, keys.KeyChecks = scene.test_keys()

data Leaf { catalog: Int?, pencil: Int? }

// A name or a place is twice a leaf's number or position, and one more for its verso.
fn spell(side: Int) -> Text { "{side / 2}{if side % 2 == 0 { "r" } else { "v" }}" }

data Photo { numbering: Text?, names: List<Int>, is_readable: Bool, chosen: Int? = none }
data Wish { first: Int, last: Int, chosen: Map<Int, List<Int>> = Map() }
data Model { leaves: List<Leaf>, wishes: List<Wish> = [], photos: List<Photo> = [] }

fn Model.positions(self, numbering: Str?, number: Int) -> List<Int> {
  var found = List<Int>()
  for at, leaf in @leaves {
    in_catalog = numbering != "pencil" and leaf.catalog == number
    in_pencil = numbering != "catalog" and leaf.pencil == number
    if in_catalog or in_pencil { found.push(at + 1) }
  }

  found
}

// The places where the photograph might begin.
fn Model.starts(self, photo: Photo) -> List<Int> {
  List.filled_by(@leaves.size * 2, at => at + 2).filter(start => {
    for at, name in photo.names {
      place = start + at
      if place % 2 != name % 2 { return false }
      if not @positions(photo.numbering, name / 2).has(place / 2) { return false }
    }

    true
  })
}

fn Model.start(self, photo: Photo) -> Int? {
  is_clear = photo.names.all(name => @positions(photo.numbering, name / 2).size == 1)
  if is_clear { @starts(photo).first() } else { photo.chosen }
}

fn Model.holds(self, place: Int) -> Bool {
  @photos.any(photo => {
    photo.is_readable and @start(photo) is some(start) and start <= place < start + photo.names.size
  })
}

fn Model.places(self, wish: Wish) -> List<Int> {
  var places = List<Int>()
  for name in wish.first..=wish.last {
    fitting = @positions("catalog", name / 2)
    meant: List<Int> = if fitting.size == 1 { fitting } else { wish.chosen.get(name / 2) else [] }
    for position in meant {
      places.push(position * 2 + name % 2)
      if meant.size > 1 { places.push(position * 2 + 1 - name % 2) }
    }
  }

  places
}

fn Model.open_numbers(self, wish: Wish) -> List<Int> {
  List
    .filled_by(wish.last / 2 - wish.first / 2 + 1, at => wish.first / 2 + at)
    .filter(number => @positions("catalog", number).size != 1 and not wish.chosen.has(number))
}

fn Model.status(self, wish: Wish) -> Text {
  if @open_numbers(wish).size > 0 { return "flagged" }
  if @places(wish).is_empty() { return "empty" }
  if @places(wish).all(place => @holds(place)) { "complete" } else { "incomplete" }
}

fn Model.expect_agreement(self, study: Study) {
  expect study.statuses() == @wishes.map(wish => @status(wish))

  unplaced = @photos.count(photo => @start(photo) is none)
  expect historian().get("{study.path}/flags").int_at("total")
    == @wishes.sum(wish => @open_numbers(wish).size) + unplaced

  wanted = Set.of(@wishes.flat_map(wish => @places(wish))).keys().sorted()
  missing = wanted.filter(place => not @holds(place))
  draft = historian().get("{study.path}/follow-up")
  expect column(draft, "sides", "position") == missing.map(place => "{place / 2}")
  for at, place in missing {
    expect draft.text_at("sides.{at}.face") == if place % 2 == 0 { "recto" } else { "verso" }
    if @leaves[place / 2 - 1].pencil is some(number) {
      expect draft.text_at("sides.{at}.wording").starts_with(spell(number * 2 + place % 2))
    }
  }
}

// ## Steps, each taken in both the server and the model

fn some_number(edit rng: random.Rng) -> Int? {
  if rng.below(6) == 0 { none } else { 1 + rng.below(4) }
}

fn written(number: Int?) -> Text {
  if number is some(found) { "{found}" } else { "" }
}

fn Model.bind(edit rng: random.Rng, study: Study) -> Model {
  var leaves = List<Leaf>()
  for _ in 0..4 {
    leaves.push(Leaf { catalog: some_number(edit rng), pencil: some_number(edit rng) })
  }

  leaves.insert(rng.below(5), Leaf { catalog: some_number(edit rng), pencil: 1 })
  study.enter_table(leaves.map(leaf => "{written(leaf.catalog)}/{written(leaf.pencil)}").join(" "))
  Model { leaves }
}

fn Model.order(edit self, edit rng: random.Rng, study: Study) {
  first = 2 + rng.below(8)
  last = first + rng.below(4)
  _ = study.order("{@wishes.size}", ["{spell(first)}-{spell(last)}"])
  @wishes.push(Wish { first, last })
}

fn Model.deliver(edit self, edit rng: random.Rng, study: Study) {
  var names: List<Int> = [2 + rng.below(8)]
  if names[0] % 2 == 1 and rng.below(3) > 0 { names.push(2 + 2 * rng.below(4)) }

  numbering: Text? = match rng.below(4) {
    0 => none
    1 => "catalog"
    else => "pencil"
  }

  label = names.map(name => spell(name)).join("-")
  id = study.deliver("{@photos.size}", [label], numbering)[0]
  is_readable = rng.below(4) > 0
  if not is_readable { study.mark_unreadable(id) }
  @photos.push(Photo { numbering, names, is_readable })
}

// Settles the first flag that can be settled.
fn Model.settle(edit self, edit rng: random.Rng, study: Study) {
  for at in 0..@wishes.size {
    number = @open_numbers(@wishes[at]).first() else continue
    var chosen = @positions("catalog", number)
    rng.shuffle(edit chosen)
    chosen.truncate(1 + rng.below(2))
    expect study.settle(study.assistant, chosen).status() == 204
    @wishes[at].chosen[number] = chosen
    return
  }

  var offset = 0
  for at in 0..@photos.size {
    if @start(@photos[at]) is not none { continue }
    if rng.choice(@starts(@photos[at])) is some(start) {
      expect study.settle(study.librarian, [start / 2], offset).status() == 204
      @photos[at].chosen = start
      return
    }

    offset += 1
  }
}

test "the server agrees with a plain model, after every step" {
  set_time_limit(120s)
  var rng = random.new(u64(each(0..24)))
  with_server(() => {
    study = Study("Hunt")
    var model = Model.bind(edit rng, study)
    for _ in 0..30 {
      match rng.below(6) {
        0 => model.order(edit rng, study)
        1 | 2 => model.settle(edit rng, study)
        else => model.deliver(edit rng, study)
      }

      model.expect_agreement(study)
    }
  })
}
