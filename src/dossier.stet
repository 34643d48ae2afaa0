// Everything that has been entered about one manuscript, in the form that the matching takes.
import error
import server/db { Tx }
import server/http
import ./access { Reader }
import ./concordance { Concordance }
import ./deliveries { ImageRow }
import ./images { Image }
import ./manuscripts { Manuscript }
import ./numbering_tables
import ./orders { PassageRow }
import ./passages { Passage }
import ./questions { Question }
import ./settlements { Settlement, Subject }

pub data Requested { row: PassageRow, passage: Passage }
pub data Delivered { row: ImageRow, image: Image }

pub data Dossier {
  manuscript: Manuscript,
  book: Concordance,
  requested: Map<Int, Requested>,             // by the passage's id
  delivered: Map<Int, Delivered>,             // by the image's id
  settled: Map<Subject, Settlement> = Map(),  // only those that haven't lapsed
}

// Routes that read a dossier need these, as the largest has some tens of thousands of rows.
pub const limits = http.Options { cpu: 2s }

pub fn Dossier.load_unsettled(reader: Reader, edit tx: Tx) -> Dossier {
  manuscript = manuscripts.load(reader, edit tx)
  book = numbering_tables.load(reader, edit tx)
  passage_rows = orders.load_passages(reader, edit tx)
  image_rows = deliveries.load_images(reader, edit tx)
  Dossier {
    manuscript,
    book,
    requested: Map.of(passage_rows, row => (row.id, Requested { row, passage: row.passage() })),
    delivered: Map.of(image_rows, row => (row.id, Delivered { row, image: row.image() })),
  }
}

// Reads the dossier as it is at one moment, and makes a report of it. That can take seconds, so it
// happens after the database's connection has been given back, and in turns with other requests.
pub fn report<R: Copy + Owned>(
  reader: Reader,
  request: http.Request,
  make: pure fn(Dossier) -> R fails error.Error,
) -> R {
  (unsettled, answers) = db.snapshot(tx => {
    (Dossier.load_unsettled(reader, edit tx), settlements.load(reader, edit tx))
  })

  request.compute(() => {
    var known = copy unsettled
    for subject, settlement in answers {
      if settlement.basis == known.question(subject).basis() { known.apply(subject, settlement) }
    }

    make(known)
  })
}

fn Dossier.apply(edit self, subject: Subject, settlement: Settlement) {
  @settled[subject] = settlement
  match subject {
    :passage(id, number) => @requested[id].passage.settled[number] = settlement.positions
    :image(id) => @delivered[id].image.settled_on = settlement.positions[0]
  }
}

pub fn Dossier.images(self) -> List<Image> { @delivered.map((_, each) => each.image) }
pub fn Dossier.passages(self) -> List<Passage> { @requested.map((_, each) => each.passage) }

// Everything that needs a person, whether or not it has been settled.
pub fn Dossier.doubts(self) -> List<Subject> {
  var found = List<Subject>()
  for id, each in @requested {
    for number in each.passage.doubtful_numbers(@book) { found.push(:passage(id, number)) }
  }

  for id, each in @delivered {
    if each.image.certain_position(@book) is none { found.push(:image(id)) }
  }

  found
}

pub fn Dossier.is_in_doubt(self, subject: Subject) -> Bool {
  match subject {
    :passage(id, number) =>
      @requested.get(id) is some(each) and each.passage.doubtful_numbers(@book).has(number)
    :image(id) => @delivered.get(id) is some(each) and each.image.certain_position(@book) is none
  }
}

pub fn Dossier.question(self, subject: Subject) -> Question {
  match subject {
    :passage(id, number) => questions.about_number(@book, @requested[id].passage.cite(number))
    :image(id) => questions.about_image(@book, @delivered[id].image)
  }
}
