// What a flag asks a person: which of these leaves does this number or label mean?
import codec
import json { Json }
import sha256
import ./concordance { Citation, Concordance, Numbering, Numbers, counts_in }
import ./images { Image }

pub type Reason = ambiguous | no_such_leaf | not_facing | no_table

// For an opening, this is the verso's leaf, and `facing` has the numbers of the recto's.
pub data Candidate { position: Int, numbers: Numbers, facing: Numbers? = none }

pub data Question {
  numbering: Numbering?,
  cited: Text,
  reason: Reason,
  candidates: List<Candidate>,
}

pub Question is Json

fn describe(book: Concordance, positions: [Int], is_opening: Bool = false) -> List<Candidate> {
  positions.map(position => {
    facing: Numbers? = if is_opening { book.leaves[position] } else { none }
    Candidate { position, numbers: book.leaves[position - 1], facing }
  })
}

pub spec fn Question.offers(self, position: Int) -> Bool {
  any candidate in @candidates { candidate.position == position }
}

pub fn about_number(book: Concordance, citation: Citation) -> Question {
  claim result.numbering == citation.numbering and result.cited == "{citation.number}"

  // It offers every leaf that has the number and no other, each with all of its numbers.
  claim every position: Int {
    result.offers(position) == citation.fits(book.leaves, position)
  }

  claim every each in result.candidates {
    book.leaves.get(each.position - 1) is some(numbers) and identical(each.numbers, numbers)
  }

  // It waits for a table exactly when there's none that has its numbering.
  claim (result.reason == :no_table)
    == (citation.numbering is some(name) and not counts_in(book.leaves, name))

  candidates = describe(book, book.candidates(citation))
  reason: Reason = if not candidates.is_empty() {
    :ambiguous
  } else if citation.numbering is some(name) and not book.numberings.has(name) {
    :no_table
  } else {
    :no_such_leaf
  }

  Question { numbering: citation.numbering, cited: "{citation.number}", reason, candidates }
}

pub fn about_image(book: Concordance, image: Image) -> Question {
  claim result.numbering == image.numbering and result.cited == "{image.label}"

  // It offers every leaf that the label fits and no other, with the numbers of each leaf that the
  // image would then count for.
  claim every position: Int {
    result.offers(position) == image.could_start_at(book.leaves, position)
  }

  claim every each in result.candidates {
    book.leaves.get(each.position - 1) is some(numbers) and identical(each.numbers, numbers)
  }

  claim every each in result.candidates {
    if image.label is :opening(_, _) { identical(each.facing, book.leaves.get(each.position)) }
  }

  candidates = describe(book, image.candidates(book), is_opening: image.label is :opening(_, _))
  reason: Reason = if not candidates.is_empty() {
    :ambiguous
  } else if image.citations().any(citation => book.candidates(citation).is_empty()) {
    :no_such_leaf
  } else {
    :not_facing
  }

  Question { numbering: image.numbering, cited: "{image.label}", reason, candidates }
}

// Flags that have the same topic ask the same question.
pub type Topic = number(Citation) | image(Image)

pub fn about(book: Concordance, topic: Topic) -> Question {
  match topic {
    :number(citation) => about_number(book, citation)
    :image(image) => about_image(book, image)
  }
}

// An answer is any of the candidates, or none of them, since the leaf that's meant may be lost.
// Without a table nobody can tell that.
pub spec fn Question.accepts(self, positions: [Int]) -> Bool {
  (every position in positions { @offers(position) })
    and (positions.size > 0 or @reason != :no_table)
}

// All that an answer is checked against. It's much smaller than the question.
pub data Terms { basis: Text, offered: List<Int>, may_be_none: Bool }

pub fn Question.terms(self) -> Terms {
  claim result.basis == @basis()
  claim every basis: Text, positions: List<Int> {
    result.are_met_by(basis, positions) == (basis == result.basis and @accepts(positions))
  }

  Terms {
    basis: @basis(),
    offered: @candidates.map(each => each.position),
    may_be_none: @reason != :no_table,
  }
}

pub fn terms_of(book: Concordance, topic: Topic) -> Terms { about(book, topic).terms() }

pub fn Terms.are_met_by(self, basis: Str, positions: [Int]) -> Bool {
  basis == @basis
    and positions.all(position => @offered.has(position))
    and (positions.size > 0 or @may_be_none)
}

// They only let a number be settled as leaves that have it, or as none in a table that has its
// numbering.
pub spec fn Terms.are_sound(self, leaves: [Numbers], citation: Citation) -> Bool {
  (every position in @offered { citation.fits(leaves, position) })
    and if @may_be_none and citation.numbering is some(name) { counts_in(leaves, name) }
}

// A fingerprint of all that a person goes by in answering. It's saved with each settlement, so
// changing how it's made would reopen every flag.
pub fn Question.basis(self) -> Text {
  var text = "{@numbering else ""}:{@cited}"
  if @candidates.is_empty() { text.add(" {@reason.name}") }
  for candidate in @candidates {
    text.add("\n{candidate.position} {spell(candidate.numbers)}")
    if candidate.facing is some(numbers) { text.add(" / {spell(numbers)}") }
  }

  codec.hex(sha256.sha256(text)[..16])
}

fn spell(numbers: Numbers) -> Text {
  numbers.map((numbering, number) => "{numbering}:{number}").sorted().join(" ")
}
