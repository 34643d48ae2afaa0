// Short ways to write the values that the tests of the matching use.
import ./concordance { Concordance, Numbers }
import ./folio { Number }

pub fn number(text: Str) -> Number { Number.read(text) else panic("that's a number") }

// Each word is a leaf, as catalog/pencil. A number that's left out isn't on that leaf.
pub fn bound_as(words: Str) -> Concordance {
  Concordance(words.words().map(word => {
    (catalog, pencil) = word.cut('/')
    var numbers: Numbers = Map()
    if not catalog.is_empty() { numbers["catalog"] = number(catalog) }
    if pencil is some(text) { numbers["pencil"] = number(text) }
    numbers
  }))
}
