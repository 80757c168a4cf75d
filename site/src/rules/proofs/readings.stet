// Why a cell that's written out again reads back the same: no reading's text has a separator in it,
// or makes one with the space or the bracket beside it.
part of readings

spec fn has_comma_and_space(text: [u8]) -> Bool {
  any at in 1..text.size { text[at - 1] == ',' and text[at] == ' ' }
}

proof fn words_are_clean(cell: Str) {
  claim every word in words_of(cell) { is_unbroken(word) }

  without_semicolons = cell.bytes.replace(", ", " ").replace(";", " ")
  lacks_hard_spaces(without_semicolons)
}

proof fn lacks_hard_spaces(text: [u8]) {
  decreases text.size
  claim not has_hard_space(text.replace("\u{a0}", " "))

  prove every at in 1..text.size {
    if text[at - 1] == 0xc2 and text[at] == 0xa0 { appears_at(text, "\u{a0}", at - 1) }
  }

  if text.find_bytes("\u{a0}") is some(at) { lacks_hard_spaces(text[at + 2..]) }
}

// A number can't begin with a bracket, end with a comma or have a thin space in it.
proof fn number_is_numeral(text: Str) {
  require is_unbroken(text), parse_number(text) is not none
  claim is_numeral(text)

  keeps_ends(text)
  keeps_thin_spaces(text)
  float_lacks_thin_spaces(text.replace("−", "-"))
}

proof fn float_lacks_thin_spaces(text: Str) {
  require text.to_float() is not none
  claim lacks_thin_spaces(text)
}

proof fn keeps_thin_spaces(text: [u8]) {
  decreases text.size
  claim if lacks_thin_spaces(text.replace("−", "-")) { lacks_thin_spaces(text) }

  if text.find_bytes("−") is some(at) { keeps_thin_spaces(text[at + 3..]) }
}

proof fn keeps_ends(text: [u8]) {
  decreases text.size

  spec plain = text.replace("−", "-")
  claim (plain.size == 0) == (text.size == 0)
  claim if text.size > 0 and text[0] == '[' { plain[0] == '[' }
  claim if text.size > 0 and text[text.size - 1] == ',' { plain[plain.size - 1] == ',' }

  if text.find_bytes("−") is some(at) { keeps_ends(text[at + 3..]) }
}

proof fn reads_back(words: [[u8]]) {
  require every word in words {
    word.size > 0 and word[word.size - 1] != ',' and is_unbroken(word) and lacks_thin_spaces(word)
  }

  claim words_of(words.join(" ")) == words
  claim not has_thousands_space(words.join(" "))

  joined = words.join(" ")
  joins_cleanly(words)
  prove joined.find_bytes(", ") is none
  prove joined.find_bytes("\u{a0}") is none
}

proof fn joins_cleanly(words: [[u8]]) {
  require every word in words {
    word.size > 0 and word[word.size - 1] != ',' and is_unbroken(word) and lacks_thin_spaces(word)
  }

  spec joined = words.join(" ")
  claim not has_comma_and_space(joined) and not joined.has(';') and not has_hard_space(joined)
  claim lacks_thin_spaces(joined)
  claim joined.size == 0 or joined[joined.size - 1] != ','

  if words.size > 1 { joins_cleanly(words[..words.size - 1]) }
}
