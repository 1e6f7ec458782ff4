// Mends the words that are broken by a hyphen at the end of a line.
//
// It joins whole lines, before they're split into words, because whether a stop or an apostrophe is
// inside a word depends on what's on both sides of it.
import unicode
import ./characters { is_accent, is_hyphen, is_letter }

pub type Mender {
  // The lines that are waiting to see whether the next one goes on with their last word. They're
  // already joined, and the last hyphen is left off, since it's no part of a word either way.
  held: Text = "",
}

pub fn Mender.new() -> Mender { Mender {} }

const padding = ascii_set(" \t")

// Passes on the lines that are now known to be whole.
pub fn Mender.add_line(edit self, line: Str, handle: fn(Str)) {
  unindented = line.trim_start_chars(padding)
  goes_on = not @held.is_empty() and unindented.chars.first() is some(c) and is_letter(c)
  if not goes_on { @flush(handle) }

  if before_break(unindented) is some(start) {
    @held.add(start)
  } else if goes_on {
    @held.add(unindented)
    @flush(handle)
  } else {
    handle(line)
  }
}

// Passes on whatever is held. Call this at the end of the file.
pub fn Mender.flush(edit self, handle: fn(Str)) {
  if not @held.is_empty() { handle(@held) }
  @held.clear()
}

// If the line ends with a letter, any accents and one hyphen, returns what's before that hyphen.
fn before_break(line: Str) -> Str? {
  trimmed = line.trim_end_chars(padding)
  mark = try trimmed.chars.next_back()
  if not may_break_word(mark) { return none }

  start = trimmed[..trimmed.size - mark.utf8_size()]
  (unaccented, _) = unicode.split_suffix_where(start, is_accent)
  if is_letter(try unaccented.chars.next_back()) { start } else { none }
}

// More kinds of hyphen can break a word than are kept inside one.
fn may_break_word(c: Char) -> Bool {
  match c {
    '\u{ad}' | '\u{fe63}' | '\u{ff0d}' => true                 // Soft, small and full-width.
    '\u{2e17}' | '\u{2e1a}' | '\u{2e40}' | '\u{2e5d}' => true  // From old books and dictionaries.

    // Armenian, Hebrew, Canadian syllabics, Mongolian, kana, Garay and Yezidi have their own.
    '\u{58a}' | '\u{5be}' | '\u{1400}' | '\u{1806}' | '\u{30a0}' | '\u{10d6e}' | '\u{10ead}' => true
    else => is_hyphen(c)
  }
}
