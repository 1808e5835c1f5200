// The ids by which the team and counsel's system both name a record.
import unicode

pub type RecordId = Text where is_valid(it), "must be 1 to 500 bytes of printable text"

fn is_valid(id: Str) -> Bool {
  id.size <= 500
    and not unicode.trim(id).is_empty()
    and not id.chars.any(char => char.is_unsafe_to_print())
}

// Returns the key of this id's rows, in every table. People type ids into both systems, so a hold
// on "hr-7 " has to protect "HR-7".
pub fn key(id: Str) -> Text { unicode.name_key(id) }

expect key(" hr-7\u{a0}") == key("HR-7")
expect key("Cafe\u{301}") == key("CAFÉ")
expect key("HR-7") != key("HR-70")
expect is_valid("HR/2019/box 7") and is_valid("a".repeat(500))
expect not is_valid(each("", " ", "a\nb", "a\u{0}", "a".repeat(501)))
