// Short ways to write the values that the tests of the matching use.
import ./concordance { Concordance, Numbers, Side }
import ./folio { Label, Number, Range }
import ./images { Image }
import ./passages { Passage }

pub fn number(text: Str) -> Number { Number.read(text) else panic("that's a number") }

// Each word is a leaf, as catalog/pencil. A number that's left out isn't on that leaf.
pub fn bound_as(words: Str) -> Concordance {
  Concordance(words.words().map(word => {
    (catalog, pencil) = word.cut('/')
    var numbers: Numbers = Map()
    if not catalog.is_empty() { numbers["catalog"] = number(catalog) }
    if pencil is some(text) and not text.is_empty() { numbers["pencil"] = number(text) }
    numbers
  }))
}

// A readable image, labeled in the pencil numbering.
pub fn photo(label: Str) -> Image {
  Image { numbering: "pencil", label: Label.read(label) else panic("that's a label") }
}

// Physical sides, by their positions, as in "1v 2r".
pub fn spelled(sides: [Side]) -> Text {
  sides.map(side => "{side.position}{side.face.letter}").join(" ")
}

// Each word is a range in the catalog's numbering.
pub fn passage(words: Str) -> Passage {
  ranges = words.words().map(word => Range.read(word) else panic("that's a range"))
  Passage { numbering: "catalog", ranges }
}
