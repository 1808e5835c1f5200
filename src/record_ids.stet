// The ids by which the team and counsel's system both name a record.
import unicode

pub type RecordId = Text where is_readable(it), "must be 1 to 500 bytes of printable text"

// An id that a clerk may add. Stored ids aren't held to this, since a row that no longer fit its
// type would keep the data from opening.
pub type NewRecordId = RecordId where fits_in_path(it), "can't have . or .. as a whole part"

fn is_readable(id: Str) -> Bool {
  id.size <= 500 and not id.chars.any(is_unreadable) and is_readable_key(key(id))
}

// An id's key may be longer than the id, since some letters grow as their case is folded.
pub fn is_readable_key(id_key: Str) -> Bool {
  1 <= id_key.size <= 2_000 and not id_key.chars.any(is_unreadable)
}

// U+FFFD is what's left of a letter that was read in the wrong encoding.
fn is_unreadable(char: Char) -> Bool { char.is_unsafe_to_print() or char == '\u{fffd}' }

const part_separators = ascii_set(`/\;`)

// The server refuses a path with such a part, so the record could never be corrected.
fn fits_in_path(id: Str) -> Bool {
  not id.split_in(part_separators).any(part => part == "." or part == "..")
}

// Returns the key of this id's rows, in every table. Two ids with one key are the same id. People
// type and paste them, so that goes for "hr-7 " and "HR-7", even with an invisible character.
pub fn key(id: Str) -> Text {
  var visible = ""
  for char in id.chars {
    if not unicode.is_default_ignorable(char) { visible.push_char(char) }
  }

  unicode.name_key(visible)
}

// A hold names every id that has the same wording, which is its words in their order. An id with no
// word is only named by itself. This starts from the key, since that's all that's stored of a hold.
pub fn wording(id_key: Str) -> Text {
  var words = "", last_letter: Char? = none  // It's none between words.
  for char in plain_form(id_key).chars {
    if unicode.is_letter(char) or unicode.is_digit(char) {
      if last_letter is none and not words.is_empty() { words.push('-') }
      letter = if char == 'ı' { 'i' } else { char }
      words.push_char(letter)
      last_letter = letter
    } else if last_letter is not none and is_accent(char) {
      // İ has become an i with a dot above.
      if not (last_letter == 'i' and char == '\u{307}') { words.push_char(char) }
    } else {
      last_letter = none
    }
  }

  if words.is_empty() { copy id_key } else { words }
}

// Whether a hold with this key names the id with that one, for claims. The sizes and `returns` give
// it a value for any two texts, even ones that no program could hold.
pub spec fn names(hold: Text, id_key: Text) -> Bool {
  opaque
  hold.size <= Size.max_items()
    and id_key.size <= Size.max_items()
    and not (if wording(hold) returns held and wording(id_key) returns own { held != own })
}

// It's true of any text that a program could hold, but a proof only knows that after a call.
pub spec fn has_wording(id_key: Text) -> Bool {
  opaque
  id_key.size <= Size.max_items() and not (if wording(id_key) returns _ { false })
}

pub fn have_same_words(id_key: Text, other_key: Text) -> Bool {
  claim result == names(id_key, other_key)
  claim has_wording(id_key) and has_wording(other_key)

  wording(id_key) == wording(other_key)
}

// Spells out compatibility forms, and parts each accent from its letter. A form may stand for a
// capital, as ™ does, so the case is folded again.
fn plain_form(id_key: Str) -> Text {
  if id_key.bytes.is_ascii() { return id_key }
  unicode.nfkd(unicode.fold_full(unicode.nfkd(id_key)))
}

fn is_accent(char: Char) -> Bool {
  unicode.category(char) is :nonspacing_mark | :spacing_mark | :enclosing_mark
}

expect key(" hr-7\u{a0}") == key("HR-7")
expect key("Cafe\u{301}") == key("CAFÉ")
expect key("\u{feff}HR\u{200b}-7") == key("HR-7")
expect key("HR-7") != key("HR-70")
expect is_readable("HR/2019/box 7") and is_readable("a".repeat(500))
expect not is_readable(each("", " ", "a\nb", "a\u{0}", "\u{200b}", "a".repeat(501)))
expect not fits_in_path(each(".", "..", "a/../b", `a\.`, "a;."))
