// Everything that has been entered about one manuscript, in the form that the matching takes.
import ./concordance { Concordance, Side }
import ./deliveries { ImageRow }
import ./folio { Number }
import ./images { Image, is_held }
import ./manuscripts { Manuscript }
import ./orders { PassageRow }
import ./passages { Passage }
import ./questions { Question, Terms, Topic }
import ./settlements { Settlement, Subject }

pub data Requested { row: PassageRow, passage: Passage }
pub data Delivered { row: ImageRow, image: Image }

pub type Dossier {
  pub readonly manuscript: Manuscript,
  pub readonly book: Concordance,
  pub readonly requested: Map<Int, Requested>,             // by the passage's id
  pub readonly delivered: Map<Int, Delivered>,             // by the image's id
  pub readonly settled: Map<Subject, Settlement> = Map(),  // only those that haven't lapsed
}
  // The matching is given each passage and image as it was entered, and no choice but those in
  // `settled`.
  claim every _, each in @requested {
    each.passage.numbering == each.row.numbering and each.passage.ranges == each.row.ranges
  }
  claim every _, each in @delivered {
    each.image.numbering == each.row.numbering
      and each.image.label == each.row.label
      and each.image.is_readable == (each.row.unreadable_because is none)
  }
  claim every id, each in @requested {
    every number: Number {
      each.passage.settled.get(number) == @settled.get(:passage(id, number))?.positions
    }
  }
  claim every id, each in @delivered {
    each.image.settled_on == @settled.get(:image(id))?.positions.first()
  }
  // Each of those answers the question that would be asked now.
  claim every id, each in @requested {
    every number: Number {
      if @settled.get(:passage(id, number)) is some(settlement) {
        settlement.basis == questions.about_number(@book, each.row.passage().cite(number)).basis()
      }
    }
  }
  claim every id, each in @delivered {
    if @settled.get(:image(id)) is some(settlement) {
      settlement.basis == questions.about_image(@book, each.row.image()).basis()
    }
  }
  // A number is only settled as leaves that have it, and only if the table has its numbering.
  claim every _, each in @requested { each.passage.has_sound_choices(@book.leaves) }

pub fn Dossier.new(
  take manuscript: Manuscript,
  take book: Concordance,
  passage_rows: [PassageRow],
  image_rows: [ImageRow],
) -> Dossier {
  claim identical(result.book, old book) and result.settled.is_empty()

  // It has each row under its id, and no other.
  claim every row in passage_rows { result.requested.has(row.id) }
  claim every row in image_rows { result.delivered.has(row.id) }
  claim every id, each in result.requested { each.row.id == id and passage_rows.has(each.row) }
  claim every id, each in result.delivered { each.row.id == id and image_rows.has(each.row) }

  Dossier {
    manuscript,
    book,
    requested: Map.of(passage_rows, row => (row.id, Requested { row, passage: row.passage() })),
    delivered: Map.of(image_rows, row => (row.id, Delivered { row, image: row.image() })),
  }
}

fn Dossier.is_answered_by(self, subject: Subject, settlement: Settlement) -> Bool {
  questions.terms_of(@book, @topic(subject)).are_met_by(settlement.basis, settlement.positions)
}

// Only this module can write the fields, so this is the one way that a settlement comes into force.
pub fn Dossier.with_answers(self, answers: Map<Subject, Settlement>) -> Dossier {
  claim identical(result.book, @book)
  claim every id: Int { result.requested.get(id)?.row == @requested.get(id)?.row }
  claim every id: Int { result.delivered.get(id)?.row == @delivered.get(id)?.row }

  // A saved answer is put in force exactly when its question is the one that would be asked now.
  claim every subject: Subject {
    result.settled.get(subject)
      == if answers.get(subject) is some(answer) and @is_answered_by(subject, answer) {
        some(answer)
      } else {
        @settled.get(subject)
      }
  }

  // A question may have hundreds of candidates and thousands of answers, so each is asked once.
  var known = copy self, asked = Map<Topic, Terms>()
  for subject, settlement in answers {
    invariant every topic, terms in asked { terms == questions.terms_of(@book, topic) }
    invariant every topic, terms in asked {
      match topic {
        :number(citation) => terms.basis == questions.about_number(@book, citation).basis()
          and terms.are_sound(@book.leaves, citation)
        :image(image) => terms.basis == questions.about_image(@book, image).basis()
      }
    }

    invariant identical(known.book, @book)
    invariant every id: Int { known.requested.get(id)?.row == @requested.get(id)?.row }
    invariant every id: Int { known.delivered.get(id)?.row == @delivered.get(id)?.row }
    invariant every done: Subject {
      known.settled.get(done)
        == if not _rest.has(done)
            and answers.get(done) is some(answer)
            and @is_answered_by(done, answer) {
              some(answer)
            } else {
              @settled.get(done)
            }
    }

    topic = @topic(subject)
    if not asked.has(topic) { asked[topic] = questions.terms_of(@book, topic) }
    if asked[topic].are_met_by(settlement.basis, settlement.positions) {
      known.settled[subject] = settlement
      match subject {
        :passage(id, number) => known.requested[id].passage.settled[number] = settlement.positions
        :image(id) => known.delivered[id].image.settled_on = settlement.positions[0]
      }
    }
  }

  known
}

pub spec fn Dossier.holds(self, side: Side) -> Bool {
  any _, each in @delivered {
    each.image.is_readable and each.image.shows(@book.leaves, side)
  }
}

pub spec fn Dossier.wants(self, side: Side) -> Bool {
  any _, each in @requested { each.passage.requests(@book.leaves, side) }
}

pub fn Dossier.images(self) -> List<Image> {
  claim every side: Side { is_held(@book.leaves, result, side) == @holds(side) }

  @delivered.map((_, each) => each.image)
}

pub fn Dossier.passages(self) -> List<Passage> {
  claim every side: Side {
    (any passage in result { passage.requests(@book.leaves, side) }) == @wants(side)
  }

  @requested.map((_, each) => each.passage)
}

fn Dossier.topic(self, subject: Subject) -> Topic {
  match subject {
    :passage(id, number) => :number(@requested[id].row.passage().cite(number))
    :image(id) => :image(@delivered[id].row.image())
  }
}

pub fn Dossier.question(self, subject: Subject) -> Question {
  questions.about(@book, @topic(subject))
}
