// Finds where a word ends, which depends on the marks that may be inside one.
import unicode
import ./characters { is_accent, is_apostrophe, is_hyphen, is_word_char }
import ./sentences { ends_sentence }
import ./spellings { normalize }

// Returns the size in bytes of the word that the text starts with.
pub fn word_size(text: Str) -> Size {
  for (at, c) in unicode.char_indices(text) {
    if is_word_char(c) or extends_word(c) { continue }
    if not joins(text[..at], c, text[at + c.utf8_size()..]) { return at }
  }

  text.size
}

// Returns the normal form of a word that was typed by itself, or none if it isn't one whole word.
pub fn normalize_if_word(typed: Str) -> Text? {
  (_, rest) = unicode.split_prefix_where(typed, c => not is_word_char(c))

  // Initials such as "u.s.a" are only one word when a stop follows them, as it does in a text.
  found = rest[..word_size(rest + ".")]

  // Comparing the normal forms allows invisible characters around the word, and nothing else.
  normal = normalize(found)
  if not found.is_empty() and normal == normalize(typed) { normal } else { none }
}

// Accents, and formatting characters such as a soft hyphen, belong to the word that they follow.
// But a zero-width space is there to separate words, and a stop is never swallowed.
fn extends_word(c: Char) -> Bool {
  if Int(c) < 128 { return false }  // This saves two lookups at the end of most words.
  is_accent(c) or (unicode.category(c) is :format and c != '\u{200b}' and not ends_sentence(c))
}

// Whether a punctuation mark is inside a word, as in "don't", "well-known", "3.14" and "e.g.".
fn joins(word: Str, mark: Char, rest: Str) -> Bool {
  if mark == ' ' { return false }  // Most words end like this.

  (before, _) = unicode.split_suffix_where(word, is_invisible)
  (_, after) = unicode.split_prefix_where(rest, is_invisible)
  match mark {
    ',' => is_between_digits(before, after)
    '.' => is_between_digits(before, after) or is_between_initials(before, after)
    else => (is_apostrophe(mark) or is_hyphen(mark))
      and after.chars.first() is some(c)
      and is_word_char(c)
  }
}

// One of these may stand between a mark and the letters that it joins.
fn is_invisible(c: Char) -> Bool { unicode.is_default_ignorable(c) and extends_word(c) }

fn is_between_digits(before: Str, after: Str) -> Bool {
  before.bytes.last() is some('0'..='9') and after.bytes.first() is some('0'..='9')
}

fn is_between_initials(before: Str, after: Str) -> Bool {
  (next, some(_)) = after.cut('.') else return false
  is_one_letter(next) and ends_with_initial(before)
}

// As "U", "U.S", "non-U" and "l'O" do, but not "isn't".
fn ends_with_initial(word: Str) -> Bool {
  (start, last) = unicode.split_suffix_where(word, c => is_word_char(c) or extends_word(c))
  if not is_one_letter(last) { return false }

  mark = start.chars.next_back() else return true
  mark == '.'
    or is_hyphen(mark)
    or (is_apostrophe(mark) and is_one_letter(start[..start.size - mark.utf8_size()]))
}

fn is_one_letter(text: Str) -> Bool {
  text.chars.all(c => is_word_char(c) or extends_word(c))
    and normalize(text).char_list() is [letter]
    and unicode.is_letter(letter)
}
