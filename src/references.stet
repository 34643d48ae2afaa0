// What an order, a delivery, a bill or a follow-up is known by. A reference is kept as it was
// typed. Two are the same if, without their invisible characters, they differ only in white space
// at either end, or in the case of A to Z.
import error
import sql { Sql }
import server/db { Tx }
import ./fields { is_name }

// A new reference. One that was saved earlier may have nothing to see.
pub type Reference = Text
  where is_name(it) and has_something_to_see(it),
    "must be one line of 1 to 200 characters, not all of them blank or invisible"

fn has_something_to_see(text: Str) -> Bool {
  text.chars.any(char => not char.is_space() and not is_invisible(char))
}

// The soft hyphen, the characters of no width, and the marks that set the direction of text.
fn is_invisible(char: Char) -> Bool {
  char is '\u{ad}' | '\u{61c}' | '\u{200b}'..='\u{200f}' | '\u{202a}'..='\u{202e}' | '\u{2060}'
    | '\u{2066}'..='\u{2069}' | '\u{feff}'
}

// The same characters. Migrations use this constant and those below, so none can be edited.
const invisible: Sql = """
  chr(173) || chr(1564) || chr(8203) || chr(8204) || chr(8205) || chr(8206) || chr(8207)
  || chr(8234) || chr(8235) || chr(8236) || chr(8237) || chr(8238) || chr(8288)
  || chr(8294) || chr(8295) || chr(8296) || chr(8297) || chr(65279)
  """

// Each character that Unicode calls White_Space.
const white_space: Sql = """
  chr(9) || chr(10) || chr(11) || chr(12) || chr(13) || chr(32) || chr(133) || chr(160)
  || chr(5760) || chr(8192) || chr(8193) || chr(8194) || chr(8195) || chr(8196)
  || chr(8197) || chr(8198) || chr(8199) || chr(8200) || chr(8201) || chr(8202)
  || chr(8232) || chr(8233) || chr(8239) || chr(8287) || chr(12288)
  """

// What a row's reference is compared by, and indexed by. Under "C", only A to Z have a case.
pub const key: Sql =
  "lower(btrim(translate(reference, {invisible}, ''), {white_space}) collate \"C\")"

// The key from before invisible characters were left out. The follow-ups' unique index still has
// it, since saved follow-ups may be twins under `key`, and a manuscript has too few of them to need
// an index for lookups. The other kinds' indexes weren't unique, and so could be replaced.
pub const older_key: Sql = "lower(btrim(reference, {white_space}) collate \"C\")"

// Refuses a reference that one of these rows has, in any spelling. Older data may have twins, so no
// unique index can do that. Call this in the transaction that adds the row.
//
// If two requests pass this together, Postgres has one of them run again, and this then refuses it.
// But orders, deliveries and bills also have a unique constraint on the reference as it was typed,
// which would fail that request first, with another error. That's the only reason why their inserts
// say `on conflict … do nothing`, and so those always return a row.
pub fn check_is_new<T: sql.Named>(
  edit tx: Tx,
  rows: sql.Writable<T>,
  reference: Reference,
  take refusal: error.Sentence,
) {
  // The new reference is given the column's name, so that the same `key` applies to it.
  same = rows.read_only().where("""
    {key} = (select {key} from (select {reference}::text as reference) as typed)
    """)

  if tx.one<Int>("select id from {same} limit 1") is not none {
    fail error.conflict(refusal, code: "reference_taken")
  }
}
