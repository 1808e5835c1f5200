// The ids by which the team and counsel's system both name a record.
import unicode

pub type RecordId = Text where is_readable(it), "must be 1 to 500 bytes of printable text"

// An id that a clerk may add. Stored ids aren't held to this, since a row that no longer fit its
// type would keep the data from opening.
pub type NewRecordId = RecordId where fits_in_path(it), "can't have . or .. as a whole part"

fn is_readable(id: Str) -> Bool {
  id.size <= 500 and not id.chars.any(is_unreadable) and is_readable_key(key(id))
}

// An id's key may be longer than the id, since some letters grow as their case is folded.
pub fn is_readable_key(id_key: Str) -> Bool {
  1 <= id_key.size <= 2_000 and not id_key.chars.any(is_unreadable)
}

// U+FFFD is what's left of a letter that was read in the wrong encoding.
fn is_unreadable(char: Char) -> Bool { char.is_unsafe_to_print() or char == '\u{fffd}' }

const part_separators = ascii_set(`/\;`)

// The server refuses a path with such a part, so the record could never be corrected.
fn fits_in_path(id: Str) -> Bool {
  not id.split_in(part_separators).any(part => part == "." or part == "..")
}

// Returns the key of this id's rows, in every table. People type and paste ids into both systems,
// so a hold on "hr-7 " has to protect "HR-7", even if it has an invisible character too.
pub fn key(id: Str) -> Text {
  var visible = ""
  for char in id.chars {
    if not unicode.is_default_ignorable(char) { visible.push_char(char) }
  }

  unicode.name_key(visible)
}

expect key(" hr-7\u{a0}") == key("HR-7")
expect key("Cafe\u{301}") == key("CAFÉ")
expect key("\u{feff}HR\u{200b}-7") == key("HR-7")
expect key("HR-7") != key("HR-70")
expect is_readable("HR/2019/box 7") and is_readable("a".repeat(500))
expect not is_readable(each("", " ", "a\nb", "a\u{0}", "\u{200b}", "a".repeat(501)))
expect not fits_in_path(each(".", "..", "a/../b", `a\.`, "a;."))
