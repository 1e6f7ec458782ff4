// The kinds of character that words are made of.
import unicode

pub fn is_word_char(c: Char) -> Bool {
  if Int(c) < 128 { return c is 'a'..='z' | 'A'..='Z' | '0'..='9' }
  if unicode.is_default_ignorable(c) or is_apostrophe(c) { return false }
  unicode.is_letter(c) or unicode.category(c) is :decimal_number | :letter_number
}

pub fn is_letter(c: Char) -> Bool { is_word_char(c) and unicode.is_letter(c) }

// Unicode calls U+02BC a letter, and the two after it accents, but all are typed for an apostrophe.
pub fn is_apostrophe(c: Char) -> Bool { c is '\'' | '’' | '‘' | '＇' | '\u{2bc}' | '´' | '`' }

pub fn is_hyphen(c: Char) -> Bool { c is '-' | '\u{2010}' | '\u{2011}' }

pub fn is_accent(c: Char) -> Bool {
  unicode.category(c) is :nonspacing_mark | :spacing_mark | :enclosing_mark
}
