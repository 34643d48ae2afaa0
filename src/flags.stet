// The numbers and labels that need a person, because they fit no leaf or several.
import format
import json { Json }
import server/db { Tx }
import server/http
import server/verbs { Verbs }
import ./access { Reader }
import ./dossier { Dossier }
import ./folio { Number }
import ./questions { Question }

const page_size = 50

pub fn add_routes(edit router: http.Router<Text>) {
  router.query("GET /manuscripts/:manuscript/flags", list_flags)
}

// Each has its index in the dossier's list.
type Doubt = passage(at: Int, number: Number) | image(at: Int)

fn doubts(known: Dossier) -> List<Doubt> {
  var found = List<Doubt>()
  for at, each in known.requested {
    for number in each.passage.doubtful_numbers(known.book) { found.push(:passage(at, number)) }
  }

  for at, each in known.delivered {
    if each.image.certain_position(known.book) is none { found.push(:image(at)) }
  }

  found
}

data Flag is Json {
  passage_id: Int? = none,
  image_id: Int? = none,
  name: Text,  // the passage's title, or the image's file
  question: format.Flat<Question>,
}

fn Doubt.flag(self, known: Dossier) -> Flag {
  match self {
    :passage(at, number) => {
      each = known.requested[at]
      question = questions.about_number(known.book, each.passage.cite(number))
      Flag { passage_id: each.row.id, name: each.row.title, question: format.Flat(question) }
    }
    :image(at) => {
      each = known.delivered[at]
      question = questions.about_image(known.book, each.image)
      Flag { image_id: each.row.id, name: each.row.file, question: format.Flat(question) }
    }
  }
}

data Wanted is http.Query { offset: Size = 0 }
data Flags is Json { total: Int, items: List<Flag> }

fn list_flags(reader: Reader, edit tx: Tx, wanted: Wanted) -> Flags {
  known = Dossier.load(reader, edit tx)
  found = doubts(known)
  page = found[min(wanted.offset, found.size)..].first_items(page_size)
  Flags { total: found.size, items: page.map(doubt => doubt.flag(known)) }
}
