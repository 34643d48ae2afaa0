// People's answers to flags. An answer only counts while its question stays the same, so after a
// correction to the table or the label, it can't come to mean a leaf that nobody chose.
import json { Json }
import sql { Row }
import server/db { Tx }
import ./access { Reader }
import ./folio { Number }

pub type Subject = passage(id: Int, number: Number) | image(id: Int)

pub data Settlement { basis: Text, positions: List<Int>, settled_by: Int, settled_at: Moment }
pub Settlement is Json
Settlement is Row

// A subject as a row or a reply has it.
pub data SubjectFields is Json, Row {
  passage_id: Int? = none,
  number: Number? = none,
  image_id: Int? = none,
}

pub fn Subject.fields(self) -> SubjectFields {
  match self {
    :passage(id, number) => SubjectFields { passage_id: id, number }
    :image(id) => SubjectFields { image_id: id }
  }
}

fn SubjectFields.subject(self) -> Subject {
  match (@passage_id, @number, @image_id) {
    (some(id), some(number), none) => :passage(id, number)
    (none, none, some(id)) => :image(id)
    else => panic("the table's checks allow only those two")
  }
}

data SettlementRow is Row { about: SubjectFields, settlement: Settlement }

// That includes any that have lapsed.
pub fn load(reader: Reader, edit tx: Tx) -> Map<Subject, Settlement> {
  rows = tx.all<SettlementRow>("select * from {reader.settlements()}")
  Map.of(rows, row => (row.about.subject(), row.settlement))
}

pub fn save(reader: Reader, edit tx: Tx, subject: Subject, basis: Str, positions: [Int]) {
  remove(reader, edit tx, subject)
  about = subject.fields()
  tx.execute("""
    insert into {reader.own_settlements()} (passage_id, number, image_id, basis, positions)
    values ({about.passage_id}, {about.number}, {about.image_id}, {basis}, {positions}::bigint[])
    """)
}

pub fn remove(reader: Reader, edit tx: Tx, subject: Subject) {
  rows = reader.settlements_to_remove()
  match subject {
    :passage(id, number) =>
      tx.execute("delete from {rows} where passage_id = {id} and number = {number}")
    :image(id) => tx.execute("delete from {rows} where image_id = {id}")
  }
}
