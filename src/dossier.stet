// Everything that has been entered about one manuscript, in the form that the matching takes.
import server/db { Tx }
import ./access { Reader }
import ./concordance { Concordance }
import ./deliveries { ImageRow }
import ./images { Image }
import ./numbering_tables
import ./orders { PassageRow }
import ./passages { Passage }

pub data Requested { row: PassageRow, passage: Passage }
pub data Delivered { row: ImageRow, image: Image }
pub data Dossier { book: Concordance, requested: List<Requested>, delivered: List<Delivered> }

pub fn Dossier.load(reader: Reader, edit tx: Tx) -> Dossier {
  book = numbering_tables.load(reader, edit tx)
  requested =
    orders.load_passages(reader, edit tx).map(row => Requested { row, passage: row.passage() })
  delivered =
    deliveries.load_images(reader, edit tx).map(row => Delivered { row, image: row.image() })
  Dossier { book, requested, delivered }
}

pub fn Dossier.images(self) -> List<Image> { @delivered.map(each => each.image) }
pub fn Dossier.passages(self) -> List<Passage> { @requested.map(each => each.passage) }
