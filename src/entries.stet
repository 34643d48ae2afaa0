// What a draft or a sent follow-up says of each of its sides. These are saved as JSON.
import json { Json }
import ./concordance { Side }
import ./folio { Face, Folio }

pub type Kind = new | retake | reminder
pub Kind is Json

pub data Entry {
  position: Int,
  face: Face,
  folio: Folio?,  // the library's name for the side, unless it hasn't numbered that leaf
  wording: Text,
  kind: Kind,
  follow_up_id: Int?,  // for a reminder, the first follow-up that awaits it
}

pub Entry is Json

pub fn Entry.side(self) -> Side { Side { position: @position, face: @face } }
