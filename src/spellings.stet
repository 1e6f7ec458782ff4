// Says which spellings are the same word.
import unicode
import ./characters { is_apostrophe, is_hyphen }

// Returns the form under which a word is counted, which is the same however it was typed.
pub fn normalize(word: Str) -> Text {
  if word.bytes.all(byte => byte.is_letter()) { return word.lower_ascii() }

  var plain = ""
  for c in word.chars {
    match c {
      _ if is_apostrophe(c) => plain.push('\'')
      _ if is_hyphen(c) => plain.push('-')
      'ﬀ' => plain.add("ff")
      'ﬁ' => plain.add("fi")
      'ﬂ' => plain.add("fl")
      'ﬃ' => plain.add("ffi")
      'ﬄ' => plain.add("ffl")
      'ﬅ' | 'ﬆ' => plain.add("st")
      // `lower` would give this a second dot, however the first was typed.
      'İ' => plain.push('i')
      '\u{307}' if plain.ends_with("I") or plain.ends_with("i") => {}
      // `lower` picks a capital's form by its place in the word, so let it pick for these too.
      'σ' | 'ς' => plain.push_char('Σ')
      // These are part of Persian and Indic spelling.
      '\u{200c}' | '\u{200d}' => plain.push_char(c)
      else => if not unicode.is_default_ignorable(c) { plain.push_char(c) }
    }
  }

  unicode.nfc(unicode.lower(plain))
}
