// The parts of requests and replies that several routes share.
import json { Json }
import sql { Row }
import server/owned

// One line that a person typed, such as a shelfmark, a title or a file's name.
pub type Name = Text where is_name(it), "must be one line of 1 to 200 characters"

pub fn is_name(text: Str) -> Bool {
  not text.is_blank() and text.char_count() <= 200 and not text.chars.any(char => is_control(char))
}

// Char.is_unsafe_to_print would also refuse the marks that set the direction of Arabic text.
fn is_control(char: Char) -> Bool { char < ' ' or char is '\u{85}' | '\u{2028}' | '\u{2029}' }

// A name that was saved by an earlier version may have one of Unicode's line breaks.
pub fn on_one_line(text: Str) -> Text {
  claim not result.has('\n')

  var line = ""
  for char in text.chars {
    line.push_char(if is_control(char) { ' ' } else { char })
  }

  line
}

pub data Added { id: Int }
pub Added is Json
pub Added is Row

// A new row's id, and how many of the rows that a limit counts were there before it. The insert
// returns both, which saves a round trip.
pub data Inserted { id: Int, stored: Int }
pub Inserted is Row

// Reads a list's `after` and `limit` from the query string.
pub type Paging = owned.Wanted<200>

// A list that's short enough to send whole.
pub data Items<T> { items: List<T> }
pub Items<T: Json> is Json
