// What a draft or a sent follow-up says of each of its sides. These are saved as JSON.
import json { Json }
import ./concordance { Side }
import ./folio { Face, Folio }

// Each kind of side has a section, whose heading has these words around "2 sides of MS. 214".
pub table Kind | opening: Str             | ending: Str {
  new          | "Please photograph "     | "."
  retake       | "Please retake "         | ", as the images that we have can't be read."
  reminder     | "This is a reminder of " | ". These are already on order, and aren't being ordered again."
}

pub Kind is Json

pub data Entry {
  position: Int,
  face: Face,
  folio: Folio?,  // the library's name for the side, unless it hasn't numbered that leaf
  wording: Text,
  kind: Kind,
  follow_up_id: Int?,  // for a reminder, the first follow-up that awaits it
}

pub Entry is Json

pub fn Entry.side(self) -> Side { Side { position: @position, face: @face } }
