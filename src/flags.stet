// Listing the flags, and taking people's answers to them.
import error
import format
import json { Json }
import server/db { Tx }
import server/http
import server/verbs { Verbs }
import ./access { Reader, Researcher }
import ./dossier { Dossier }
import ./doubts { doubtful_subjects, has_flag, is_doubtful }
import ./folio { Number }
import ./loader
import ./questions { Question }
import ./settlements { Settlement, Subject }

const page_size = 50

pub fn add_routes(edit router: http.Router<Text>) {
  router.with(loader.limits, slow => {
    slow.read("GET /manuscripts/:manuscript/flags", list_flags)
    slow.change("PUT /manuscripts/:manuscript/passages/:id/settlements/:number", settle_number)
    slow.change("PUT /manuscripts/:manuscript/images/:id/settlement", settle_image)
  })

  router.change("DELETE /manuscripts/:manuscript/passages/:id/settlements/:number", reopen_number)
  router.change("DELETE /manuscripts/:manuscript/images/:id/settlement", reopen_image)
}

data Flag is Json {
  about: format.Flat<settlements.SubjectFields>,
  name: Text,  // the passage's title, or the image's file
  question: format.Flat<Question>,
  basis: Text,
  settlement: Settlement?,
}

fn flag_for(known: Dossier, subject: Subject) -> Flag {
  question = known.question(subject)
  Flag {
    about: format.Flat(subject.fields()),
    name: match subject {
      :passage(id, _) => known.requested[id].row.title
      :image(id) => known.delivered[id].row.file
    },
    basis: question.basis(),
    question: format.Flat(question),
    settlement: known.settled.get(subject),
  }
}

data Wanted is http.Query { settled: Bool = false, offset: Size = 0 }
data Flags is Json { total: Int, items: List<Flag> }

fn list_flags(reader: Reader, request: http.Request, wanted: Wanted) -> Flags {
  loader.report(reader, request, known => {
    found = subjects(known, wanted.settled)
    page = found[min(wanted.offset, found.size)..].first_items(page_size)
    Flags { total: found.size, items: page.map(subject => flag_for(known, subject)) }
  })
}

fn subjects(known: Dossier, is_settled: Bool) -> List<Subject> {
  claim every subject: Subject {
    result.has(subject)
      == (is_doubtful(known, subject) and known.settled.has(subject) == is_settled)
  }

  doubtful_subjects(known).filter(subject => known.settled.has(subject) == is_settled)
}

data NumberAnswer is Json { basis: Text, positions: List<Int> }

// What an order meant is for those who read the text to say.
fn settle_number(
  researcher: Researcher,
  edit tx: Tx,
  id: Int,
  number: Number,
  answer: NumberAnswer,
) {
  settle(researcher.reader, edit tx, :passage(id, number), answer.basis, answer.positions)
}

fn reopen_number(researcher: Researcher, edit tx: Tx, id: Int, number: Number) {
  settlements.remove(researcher.reader, edit tx, :passage(id, number))
}

data ImageAnswer is Json { basis: Text, position: Int }

// A librarian may do this too, having the manuscript at hand.
fn settle_image(reader: Reader, edit tx: Tx, id: Int, answer: ImageAnswer) {
  settle(reader, edit tx, :image(id), answer.basis, [answer.position])
}

fn reopen_image(reader: Reader, edit tx: Tx, id: Int) {
  settlements.remove(reader, edit tx, :image(id))
}

fn settle(reader: Reader, edit tx: Tx, subject: Subject, basis: Str, positions: [Int]) {
  chosen = check_answer(loader.load_without_settlements(reader, edit tx), subject, basis, positions)
  settlements.save(reader, edit tx, subject, basis, chosen)
}

// Returns the positions in the order of the binding.
fn check_answer(known: Dossier, subject: Subject, basis: Str, positions: [Int]) -> List<Int> {
  // What's saved is what the person chose, for the question that they saw.
  claim if succeeds {
    is_doubtful(known, subject)
      and basis == known.question(subject).basis()
      and known.question(subject).accepts(result)
  }

  claim if succeeds {
    every position: Int { result.has(position) == positions.has(position) }
  }

  if not has_flag(known, subject) { fail error.not_found("There's no such flag.") }

  question = known.question(subject)
  terms = question.terms()
  if basis != terms.basis {
    fail error.conflict("That flag has changed, so look at it again.", code: "flag_changed")
  }

  if question.reason == :no_table {
    fail error.conflict("A table that has this numbering is needed first.", code: "no_table")
  }

  // The sizes differ if a position is repeated.
  chosen = terms.offered.filter(each => positions.has(each))
  error.check(
    chosen.size == positions.size and positions.all(each => chosen.has(each)),
    "Choose among the flag's candidates, each at most once.",
  )
  chosen
}
