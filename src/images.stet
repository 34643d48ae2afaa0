// Which physical sides the delivered images show, and so which sides the historian holds.
import ./concordance { Citation, Concordance, Numbering, Numbers, Side }
import ./folio { Label, Number }

pub data Image {
  numbering: Numbering?,
  label: Label,
  is_readable: Bool = true,
  // The leaf that a person says it shows. For an opening, that's the leaf whose verso it shows.
  settled_on: Int? = none,
}

fn Image.cite(self, number: Number) -> Citation {
  claim result.numbering == @numbering and result.number == number

  Citation { numbering: @numbering, number }
}

pub fn Image.citations(self) -> List<Citation> {
  match @label {
    :single(folio) => [@cite(folio.number)]
    :opening(verso, recto) => [@cite(verso), @cite(recto)]
  }
}

// Whether the label is true of the leaf at this position, and for an opening, of the next one
// bound.
pub spec fn Image.could_start_at(self, leaves: [Numbers], position: Int) -> Bool {
  match @label {
    :single(folio) => @cite(folio.number).fits(leaves, position)
    :opening(verso, recto) =>
      @cite(verso).fits(leaves, position) and @cite(recto).fits(leaves, position + 1)
  }
}

// Whether that's so, and none of the label's numbers could mean another leaf.
pub spec fn Image.must_start_at(self, leaves: [Numbers], position: Int) -> Bool {
  match @label {
    :single(folio) => @cite(folio.number).fits_only(leaves, position)
    :opening(verso, recto) =>
      @cite(verso).fits_only(leaves, position) and @cite(recto).fits_only(leaves, position + 1)
  }
}

spec fn Image.starts_at(self, leaves: [Numbers], position: Int) -> Bool {
  @must_start_at(leaves, position)
    or (@settled_on == position and @could_start_at(leaves, position))
}

pub spec fn Image.shows(self, leaves: [Numbers], side: Side) -> Bool {
  match @label {
    :single(folio) => side.face == folio.face and @starts_at(leaves, side.position)
    :opening(_, _) => match side.face {
      :verso => @starts_at(leaves, side.position)
      :recto => @starts_at(leaves, side.position - 1)
    }
  }
}

// The positions that a person may choose among.
pub fn Image.candidates(self, book: Concordance) -> List<Int> {
  claim every position: Int {
    result.has(position) == @could_start_at(book.leaves, position)
  }

  match @label {
    :single(folio) => copy book.candidates(@cite(folio.number))
    :opening(verso, recto) => {
      facing = Set.of(book.candidates(@cite(recto)))
      book.candidates(@cite(verso)).filter(position => facing.has(position + 1))
    }
  }
}

// Where the label alone places the image. If that's none, a person has to look at it.
pub fn Image.certain_position(self, book: Concordance) -> Int? {
  claim every position: Int {
    (result == position) == @must_start_at(book.leaves, position)
  }

  match @label {
    :single(folio) => book.only_leaf(@cite(folio.number))
    :opening(verso, recto) => {
      position = try book.only_leaf(@cite(verso))
      if book.only_leaf(@cite(recto)) == position + 1 { position } else { none }
    }
  }
}

fn Image.position(self, book: Concordance) -> Int? {
  claim every position: Int { (result == position) == @starts_at(book.leaves, position) }

  if @certain_position(book) is some(position) { return position }
  chosen = try @settled_on
  fits = match @label {
    :single(folio) => book.candidates(@cite(folio.number)).has(chosen)
    :opening(verso, recto) =>
      book.candidates(@cite(verso)).has(chosen) and book.candidates(@cite(recto)).has(chosen + 1)
  }

  if fits { chosen } else { none }
}

// It's empty for as long as the label has an unsettled flag.
pub fn Image.sides(self, book: Concordance) -> List<Side> {
  claim every side: Side { result.has(side) == @shows(book.leaves, side) }

  // No photograph is credited with more than a camera can see at once.
  claim result.size <= 2
  claim if result is [a, b] {
    a.face == :verso and b.face == :recto and b.position == a.position + 1
  }

  position = @position(book) else return []
  match @label {
    :single(folio) => [Side { position, face: folio.face }]
    :opening(_, _) => [
      Side { position, face: :verso },
      Side { position: position + 1, face: :recto },
    ]
  }
}

pub spec fn is_held(leaves: [Numbers], images: [Image], side: Side) -> Bool {
  any image in images { image.is_readable and image.shows(leaves, side) }
}

pub fn held_sides(book: Concordance, images: [Image]) -> Set<Side> {
  claim every side: Side { result.has(side) == is_held(book.leaves, images, side) }

  var held = Set<Side>()
  for image in images {
    if image.is_readable { held.extend(image.sides(book)) }
  }

  held
}
