// A manuscript's numbering table: its physical leaves in the order that they're bound, each with
// its number in every numbering that counts it. A leaf is known by its position, and the first
// is 1.
import ./folio { Face, Folio, Number }

// The name of a numbering scheme. It has one spelling, so "Pencil" can't become a second "pencil".
pub type Numbering = Text where is_numbering(it), "must be 1 to 32 of a-z, 0-9, _ and -"

fn is_numbering(name: Str) -> Bool {
  1 <= name.size <= 32 and name.bytes.all(byte => byte is 'a'..='z' | '0'..='9' | '_' | '-')
}

pub type Numbers = Map<Numbering, Number>

// One physical side, whatever anyone calls it.
pub data Side { position: Int, face: Face }

// A number as somebody used it. If they didn't say in which numbering, it may be in any.
pub data Citation { numbering: Numbering?, number: Number }

spec fn Citation.is_among(self, numbers: Numbers) -> Bool {
  match @numbering {
    some(name) => numbers.get(name) == @number
    none => any _, number in numbers { number == @number }
  }
}

pub spec fn Citation.fits(self, leaves: [Numbers], position: Int) -> Bool {
  1 <= position <= leaves.size and @is_among(leaves[position - 1])
}

// Whether the table has this numbering at all.
pub spec fn counts_in(leaves: [Numbers], numbering: Numbering) -> Bool {
  any numbers in leaves { numbers.has(numbering) }
}

type Index = Map<Citation, List<Int>>

spec fn lists(index: Index, citation: Citation, position: Int) -> Bool {
  index.get(citation) is some(positions) and positions.has(position)
}

pub type Concordance {
  pub readonly leaves: List<Numbers>,
  pub readonly numberings: Set<Numbering>,
  index: Index,
}
  claim every numbering: Numbering { @numberings.has(numbering) == counts_in(@leaves, numbering) }
  claim every citation: Citation, position: Int {
    lists(@index, citation, position) == citation.fits(@leaves, position)
  }

pub fn Concordance.new(take leaves: List<Numbers>) -> Concordance {
  claim identical(result.leaves, old leaves)

  var index: Index = Map()
  for at, numbers in leaves {
    // The index is exact for the leaves so far, and has none of the others.
    invariant every citation: Citation, position: Int {
      lists(index, citation, position) == (position <= at and citation.fits(leaves, position))
    }

    add_leaf(edit index, numbers, at + 1)
  }

  numberings = Set.of(leaves.flat_map(numbers => numbers.keys()))
  Concordance { leaves, numberings, index }
}

fn add_leaf(edit index: Index, numbers: Numbers, added: Int) {
  claim every citation: Citation, position: Int {
    lists(index, citation, position)
      == (lists(old index, citation, position)
        or (position == added and citation.is_among(numbers)))
  }

  for numbering, number in numbers {
    invariant every citation: Citation, position: Int {
      is_done = any name, each in numbers {
        not _rest.has(name) and each == citation.number and (citation.numbering else name) == name
      }

      lists(index, citation, position)
        == (lists(old index, citation, position) or (position == added and is_done))
    }

    add_citation(edit index, Citation { numbering, number }, added)
    add_citation(edit index, Citation { numbering: none, number }, added)
  }
}

fn add_citation(edit index: Index, new: Citation, added: Int) {
  claim every citation: Citation, position: Int {
    lists(index, citation, position)
      == (lists(old index, citation, position) or (position == added and citation == new))
  }

  index.get_or_insert(new, []).push_unique(added)
}

// The positions of all the leaves that a number could mean, in the order of the binding.
pub fn Concordance.candidates(self, citation: Citation) -> [Int] {
  claim every position: Int { result.has(position) == citation.fits(@leaves, position) }

  @index.get(citation) else []
}

pub spec fn Citation.fits_only(self, leaves: [Numbers], position: Int) -> Bool {
  @fits(leaves, position) and every other: Int {
    if @fits(leaves, other) { other == position }
  }
}

// The leaf that a number means, unless it fits none or several.
pub fn Concordance.only_leaf(self, citation: Citation) -> Int? {
  claim every position: Int {
    (result == position) == citation.fits_only(@leaves, position)
  }

  candidates = @candidates(citation)
  first = try candidates.first()
  if candidates.all(position => position == first) { first } else { none }
}

pub fn Concordance.number_of(self, position: Int, numbering: Numbering) -> Number? {
  if 1 <= position <= @leaves.size { @leaves[position - 1].get(numbering) } else { none }
}

pub fn Concordance.folio_of(self, side: Side, numbering: Numbering) -> Folio? {
  Folio { number: try @number_of(side.position, numbering), face: side.face }
}

pub fn Concordance.numbers_in(self, numbering: Numbering) -> Set<Number> {
  claim every number: Number {
    result.has(number) == any numbers in @leaves { numbers.get(numbering) == number }
  }

  var found = Set<Number>()
  for numbers in @leaves {
    if numbers.get(numbering) is some(number) { found.add(number) }
  }

  found
}

// Every side, in the order of the binding.
pub fn Concordance.sides(self) -> List<Side> {
  claim every side: Side { result.has(side) == (1 <= side.position <= @leaves.size) }
  claim every side: Side { result.count(each => each == side) <= 1 }

  var sides = List<Side>()
  for at in 0..@leaves.size {
    sides.push(Side { position: at + 1, face: :recto })
    sides.push(Side { position: at + 1, face: :verso })
  }

  sides
}
