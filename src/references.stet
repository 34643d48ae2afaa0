// What an order, a delivery, a bill or a follow-up is known by. A reference is kept as it was
// typed. Two are the same if they differ only in white space at either end, or in the case of A to
// Z.
import sql { Sql }

// Each character that Unicode calls White_Space.
const white_space: Sql = """
  chr(9) || chr(10) || chr(11) || chr(12) || chr(13) || chr(32) || chr(133) || chr(160)
  || chr(5760) || chr(8192) || chr(8193) || chr(8194) || chr(8195) || chr(8196)
  || chr(8197) || chr(8198) || chr(8199) || chr(8200) || chr(8201) || chr(8202)
  || chr(8232) || chr(8233) || chr(8239) || chr(8287) || chr(12288)
  """

// What a row's reference is compared by, and indexed by. Under "C", only A to Z have a case.
pub const key: Sql = "lower(btrim(reference, {white_space}) collate \"C\")"

// The rows that have this reference, in any spelling. Older data may have several, so no unique
// index can refuse another. Look here in the transaction that adds one.
pub fn same_as<T: sql.Named>(rows: sql.Writable<T>, reference: Str) -> sql.Rows<T> {
  rows.read_only().where("{key} = lower(btrim({reference}, {white_space}) collate \"C\")")
}
