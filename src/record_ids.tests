fn protects(hold: Str, id: Str) -> Bool { wording(key(hold)) == wording(key(id)) }

test "an id with no word is only named by itself" {
  expect protects(" --- ", "-\u{200b}--")
  expect not protects("---", each("--", "***", "－－－", "- - -", "(---)"))
}

test "an accent belongs to its word, but the dot of an İ doesn't count" {
  expect not protects("HE-7", "HÉ-7") and not protects("é-e", "ée") and not protects("z", "ż")
  expect not protects("कि", "का") and not protects("ｶﾞ", "カ") and protects("ｶﾞ", "ガ")
  expect protects("İ\u{323}", "ị") and protects("ı\u{301}", "Í") and not protects("í", "i")
}

test "a look-alike letter of another alphabet is another letter" {
  expect not protects("\u{41d}R-7", "HR-7")
}

test "a letter that looks like an apostrophe is a letter" {
  expect not protects("O\u{2bc}Neil", "O'Neil") and protects("O\u{2019}Neil", "O'Neil")
}

test "every character names what its other cases and its compatibility form do" {
  set_time_limit(120s)
  for code in 0..0x30000 {
    char = Char.of(u32(code)) else continue
    if not unicode.is_printable(char) { continue }

    id = "i{char}7"
    for other in [unicode.nfkc(id), unicode.nfkd(id), unicode.upper(id), unicode.lower(id)] {
      expect protects(other, id)
    }

    if unicode.is_punctuation_or_symbol(char) and unicode.nfkc(id) == id {
      expect protects("i 7", id)
    }
  }
}
