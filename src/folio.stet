// How people write about leaves: "12bis", "12r", "12v-13r". These are only names. Which physical
// leaf a name means is up to a manuscript's numbering table.
import json { Json }

pub type Whole = Int where 0 <= it <= 9999

// What marks a leaf that was numbered between two others, in the order that a range takes them.
pub table Suffix | spelling: Str {
  plain          | ""
  star           | "*"
  a              | "a"
  b              | "b"
  c              | "c"
  d              | "d"
  e              | "e"
  f              | "f"
  g              | "g"
  h              | "h"
  bis            | "bis"
  ter            | "ter"
}

// A leaf's number, such as "12" or "12bis".
pub data Number { whole: Whole, suffix: Suffix = :plain }

pub fn Number.rank(self) -> Int { @whole * Suffix.all.size + Int(@suffix) }

pub Number is Shown {
  fn text(self) -> Text { "{@whole}{@suffix.spelling}" }
}

const digits = ascii_set("0123456789")

pub Number is FromText {
  is_number = true
  misfit = "must be a leaf's number, such as 12, 12a or 12bis"
  fn read(text: Str) -> Number? {
    if not text.is_ascii() { return none }
    end = text.skip(0, digits)
    whole = try Whole.of(try text[..end].to_int())
    Number { whole, suffix: try Suffix.all.first_where(suffix => suffix.spelling == text[end..]) }
  }
}

// The front and the back of a leaf. In an Arabic book, the recto is the left-hand page.
pub table Face | letter: Str {
  recto        | "r"
  verso        | "v"
}

pub Face is Json

// The name of one side of a leaf, such as "12r".
pub data Folio { number: Number, face: Face }

pub fn Folio.rank(self) -> Int { @number.rank() * 2 + Int(@face) }

pub Folio is Shown {
  fn text(self) -> Text { "{@number}{@face.letter}" }
}

pub Folio is FromText {
  misfit = "must be a side, such as 12r or 12v"
  fn read(text: Str) -> Folio? {
    face = try Face.all.first_where(each => text.ends_with(each.letter))
    Folio { number: try Number.read(text.trim_suffix(face.letter)), face }
  }
}

// The sides from one to another, such as "12r-15v", in the order of their numbers.
pub data Range { first: Folio, last: Folio }

pub fn Range.covers(self, folio: Folio) -> Bool {
  claim result == (not precedes(folio, @first) and not precedes(@last, folio))

  @first.rank() <= folio.rank() <= @last.rank()
}

spec fn precedes(a: Folio, b: Folio) -> Bool {
  if a.number.whole != b.number.whole { return a.number.whole < b.number.whole }
  if a.number.suffix != b.number.suffix { return Int(a.number.suffix) < Int(b.number.suffix) }
  a.face == :recto and b.face == :verso
}

// Its two ends, and the plain numbers from the one's to the other's.
pub spec fn Range.names(self, number: Number) -> Bool {
  is_between = number.suffix == :plain and @first.number.whole <= number.whole <= @last.number.whole
  is_between or number == @first.number or number == @last.number
}

pub fn Range.numbers(self) -> List<Number> {
  claim every number: Number { result.has(number) == @names(number) }

  var numbers: List<Number> = [@first.number, @last.number]
  for whole in @first.number.whole..@last.number.whole + 1 { numbers.push(Number { whole }) }
  numbers
}

pub Range is Shown {
  fn text(self) -> Text {
    if @first == @last { "{@first}" } else { "{@first}-{@last}" }
  }
}

pub Range is FromText {
  misfit = "must be a side or a rising range of sides, such as 12r or 12r-15v"
  fn read(text: Str) -> Range? {
    (start, end) = text.cut('-')
    (first, last) = (try Folio.read(start), try Folio.read(end else start))
    if first.rank() <= last.rank() { Range { first, last } } else { none }
  }
}

// What a library says that an image shows: one side, or the two that face each other in the open
// book. An opening's numbers needn't be consecutive, since leaves may be bound out of order.
pub type Label = single(Folio) | opening(verso: Number, recto: Number)

pub Label is Shown {
  fn text(self) -> Text {
    match self {
      :single(folio) => "{folio}"
      :opening(verso, recto) => "{verso}v-{recto}r"
    }
  }
}

pub Label is FromText {
  misfit = "must be one side, such as 12r, or a verso and the recto that faces it, such as 12v-13r"
  fn read(text: Str) -> Label? {
    (start, end) = text.cut('-')
    first = try Folio.read(start)
    second = try Folio.read(end else return :single(first))
    if first.face != :verso or second.face != :recto { return none }
    :opening(first.number, second.number)
  }
}
