// Reads a manuscript's dossier from the database, for a write or for a report.
import error
import server/db { Tx }
import server/http
import ./access { Reader }
import ./deliveries
import ./dossier { Dossier }
import ./manuscripts
import ./numbering_tables
import ./orders
import ./settlements

// Routes that read a dossier need these, as the largest has some tens of thousands of rows.
pub const limits = http.Options { cpu: 2s }

// No flag is settled in this one, whatever has been saved.
pub fn load_without_settlements(reader: Reader, edit tx: Tx) -> Dossier {
  claim if succeeds { result.settled.is_empty() }

  manuscript = manuscripts.load(reader, edit tx)
  book = numbering_tables.load(reader, edit tx)
  passage_rows = orders.load_passages(reader, edit tx)
  Dossier(manuscript, book, passage_rows, deliveries.load_images(reader, edit tx))
}

// This is for a write that goes by the settlements.
pub fn load(reader: Reader, edit tx: Tx) -> Dossier {
  load_without_settlements(reader, edit tx).with_answers(settlements.load(reader, edit tx))
}

// Reads the dossier as it is at one moment, and makes a report of it. That can take seconds, so it
// happens after the database's connection has been given back, and in turns with other requests.
pub fn report<R: Copy + Owned>(
  reader: Reader,
  request: http.Request,
  make: pure fn(Dossier) -> R fails error.Error,
) -> R {
  report_with(reader, request, _ => (), (known, _) => make(known))
}

// The same, for a report that needs more rows from that moment.
pub fn report_with<More: Copy + Owned, R: Copy + Owned>(
  reader: Reader,
  request: http.Request,
  load_more: fn(edit Tx) -> More fails error.Error,
  make: pure fn(Dossier, More) -> R fails error.Error,
) -> R {
  (bare, answers, more) = db.snapshot(tx => {
    (
      load_without_settlements(reader, edit tx),
      settlements.load(reader, edit tx),
      load_more(edit tx),
    )
  })

  request.compute(() => make(bare.with_answers(answers), more))
}
