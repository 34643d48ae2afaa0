// Everything that has been entered about one manuscript, in the form that the matching takes.
import server/db { Tx }
import ./access { Reader }
import ./concordance { Concordance }
import ./deliveries { ImageRow }
import ./images { Image }
import ./numbering_tables
import ./orders { PassageRow }
import ./passages { Passage }
import ./questions { Question }
import ./settlements { Settlement, Subject }

pub data Requested { row: PassageRow, passage: Passage }
pub data Delivered { row: ImageRow, image: Image }

pub data Dossier {
  book: Concordance,
  requested: Map<Int, Requested>,             // by the passage's id
  delivered: Map<Int, Delivered>,             // by the image's id
  settled: Map<Subject, Settlement> = Map(),  // only those that haven't lapsed
}

pub fn Dossier.load(reader: Reader, edit tx: Tx) -> Dossier {
  book = numbering_tables.load(reader, edit tx)
  passage_rows = orders.load_passages(reader, edit tx)
  image_rows = deliveries.load_images(reader, edit tx)
  var known = Dossier {
    book,
    requested: Map.of(passage_rows, row => (row.id, Requested { row, passage: row.passage() })),
    delivered: Map.of(image_rows, row => (row.id, Delivered { row, image: row.image() })),
  }

  for subject, settlement in settlements.load(reader, edit tx) {
    if settlement.basis == known.question(subject).basis() { known.apply(subject, settlement) }
  }

  known
}

fn Dossier.apply(edit self, subject: Subject, settlement: Settlement) {
  @settled[subject] = settlement
  match subject {
    :passage(id, number) => @requested[id].passage.settled[number] = settlement.positions
    :image(id) => @delivered[id].image.settled_on = settlement.positions[0]
  }
}

pub fn Dossier.images(self) -> List<Image> { @delivered.map((_, each) => each.image) }
pub fn Dossier.passages(self) -> List<Passage> { @requested.map((_, each) => each.passage) }

// Everything that needs a person, whether or not it has been settled.
pub fn Dossier.doubts(self) -> List<Subject> {
  var found = List<Subject>()
  for id, each in @requested {
    for number in each.passage.doubtful_numbers(@book) { found.push(:passage(id, number)) }
  }

  for id, each in @delivered {
    if each.image.certain_position(@book) is none { found.push(:image(id)) }
  }

  found
}

pub fn Dossier.question(self, subject: Subject) -> Question {
  match subject {
    :passage(id, number) => questions.about_number(@book, @requested[id].passage.cite(number))
    :image(id) => questions.about_image(@book, @delivered[id].image)
  }
}
