// A cursor is a position in a list, and a checksum that ties it to the request that gave it. A
// position alone would be taken by any period of the same index, and hide the rows before it.
import codec
import sha256
import ./rejection { Rejection }

// `list` is the words of a request that say which list it's for. The first position is empty.
pub type Cursor { list: Text, pub readonly position: Text }

pub Cursor is Equal

// Reads a request's cursor. There's none for the first page.
pub fn parse(list: [Str], word: Str?) -> Cursor {
  // It only takes a word that this list would give for the same position.
  claim match word {
    some(given) => if succeeds { result.word_for(result.position) == given }
    none => succeeds and result.position == ""
  }

  given = word else return Cursor { list: list.join(" "), position: "" }
  cursor = Cursor { list: list.join(" "), position: given.cut_last('.').0 }
  if cursor.word_for(cursor.position) != given { fail Rejection.bad }
  cursor
}

// Returns the word that continues this cursor's list from another position.
pub fn Cursor.word_for(self, position: Str) -> Text {
  checksum = sha256.sha256("{@list} {position}")
  "{position}.{codec.hex(checksum[..8])}"
}
