// Finds the words and the sentence boundaries in a line of text.
//
// A missed boundary would pair words from different sentences, while an extra one only loses a few
// pairings. So wherever it's unclear whether a sentence ends, as after "Dr.", it does.
import unicode
import ./asides { Aside }

pub type Token = word(Str) | boundary

// The scripts of a sentence's words so far, apart from those in ASCII. Some marks depend on them.
pub type Scripts = List<unicode.Script>

// A sentence may go on in the next line, unless this is a blank or dividing one. So this takes the
// scripts of the sentence that's open before the line, and returns those of the one open after it.
//
// Only the words of the skipped asides are left out. They're still read, so no boundary changes.
pub inline fn scan(line: Str, skipped: [Aside], take open: Scripts, handle: fn(Token)) -> Scripts {
  if looks_blank(line) or is_dividing_line(line) {
    handle(:boundary)
    return []
  }

  var rest = line, scripts = open
  while rest.chars.first() is some(next) {
    if is_word_char(next) {
      word = rest[..word_size(rest)]
      if not word.is_ascii() {
        for c in word.chars { scripts.push_unique(unicode.script(c)) }
      }

      if skipped.is_empty() or not is_inside(skipped, line.size - rest.size) { handle(:word(word)) }
      rest = rest[word.size..]
    } else {
      if ends_sentence(next) or scripts.any(script => starts_with_stand_in(rest, script)) {
        handle(:boundary)
        scripts.clear()
      }

      rest = rest[next.utf8_size()..]
    }
  }

  scripts
}

// The asides are in order, and don't overlap.
fn is_inside(skipped: [Aside], at: Int) -> Bool {
  next = skipped.partition_point(aside => aside.closing < at)
  skipped.get(next) is some(aside) and aside.opening < at
}

fn looks_blank(line: Str) -> Bool {
  unicode.trim_where(line, c => c.is_space() or unicode.is_default_ignorable(c)).is_empty()
}

// Such as "=====" or "* * *". Text with one token on each line has shorter ones, such as "--".
fn is_dividing_line(line: Str) -> Bool {
  var visible = 0
  for c in line.chars {
    if is_word_char(c) { return false }
    if is_visible(c) { visible += 1 }
  }

  visible >= 3
}

fn is_visible(c: Char) -> Bool {
  not (c.is_space() or unicode.is_default_ignorable(c) or unicode.category(c) is :control)
}

// The first and last code points of each range, in turn.
const terminals: List<Int> =
  unicode.property_ranges("Sentence_Terminal") else panic("Unicode has this property")

fn ends_sentence(c: Char) -> Bool {
  match c {
    '.' | '!' | '?' | '…' | '\u{37e}' => true  // The last is the Greek question mark.
    _ if is_line_break(c) => true

    // Unicode doesn't list these, nor the ellipsis above.
    '‥' | '⋯' | '︙' | '❓'..='❕' | '❗' => true
    '\u{5c3}' | '\u{e5a}' | '\u{e5b}' | '\u{f0d}'..='\u{f12}' => true  // Hebrew, Thai and Tibetan.
    '\u{6dd}' => true  // The end of an Arabic verse.
    '\u{9f7}' => true  // This is meant for sums of money, but is typed for the Bengali stop.
    else => Int(c) > 127 and terminals.chunks(2).any(range => range[0] <= Int(c) <= range[1])
  }
}

// The kinds of break other than a line feed.
pub fn is_line_break(c: Char) -> Bool {
  c is '\r' | '\u{b}' | '\u{c}' | '\u{85}' | '\u{2028}' | '\u{2029}'
}

// Some scripts' stops are often typed as other marks that look like them.
fn starts_with_stand_in(text: Str, script: unicode.Script) -> Bool {
  match script {
    :greek => text.starts_with(";")
    :armenian => text.starts_with(":")
    :devanagari | :bengali | :gurmukhi | :oriya => text.starts_with("|")
    :ethiopic => text.starts_with("::") or text.starts_with("፡፡")
    else => false
  }
}

fn is_word_char(c: Char) -> Bool {
  if Int(c) < 128 { return c is 'a'..='z' | 'A'..='Z' | '0'..='9' }
  if unicode.is_default_ignorable(c) or is_apostrophe(c) { return false }
  unicode.is_letter(c) or unicode.category(c) is :decimal_number | :letter_number
}

pub fn is_letter(c: Char) -> Bool { is_word_char(c) and unicode.is_letter(c) }

// Unicode calls U+02BC a letter, and the two after it accents, but all are typed for an apostrophe.
fn is_apostrophe(c: Char) -> Bool { c is '\'' | '’' | '‘' | '＇' | '\u{2bc}' | '´' | '`' }

pub fn is_hyphen(c: Char) -> Bool { c is '-' | '\u{2010}' | '\u{2011}' }

pub fn is_accent(c: Char) -> Bool {
  unicode.category(c) is :nonspacing_mark | :spacing_mark | :enclosing_mark
}

// Accents, and invisible characters such as a soft hyphen, belong to the word that they follow.
fn extends_word(c: Char) -> Bool {
  match unicode.category(c) {
    :nonspacing_mark | :spacing_mark | :enclosing_mark => true

    // A zero-width space is there to separate words, and the end of a verse is a stop.
    :format => c is not '\u{200b}' | '\u{6dd}'
    else => false
  }
}

// Returns the size in bytes of the word that the text starts with.
fn word_size(text: Str) -> Size {
  for (at, c) in unicode.char_indices(text) {
    if is_word_char(c) or extends_word(c) { continue }
    if not joins(text[..at], c, text[at + c.utf8_size()..]) { return at }
  }

  text.size
}

// Whether a punctuation mark is inside a word, as in "don't", "well-known", "3.14" and "e.g.".
fn joins(word: Str, mark: Char, rest: Str) -> Bool {
  if mark == ' ' { return false }  // Most words end like this.

  (before, _) = unicode.split_suffix_where(word, is_hidden)
  (_, after) = unicode.split_prefix_where(rest, is_hidden)
  match mark {
    ',' => is_between_digits(before, after)
    '.' => is_between_digits(before, after) or is_between_initials(before, after)
    else => (is_apostrophe(mark) or is_hyphen(mark))
      and after.chars.first() is some(c)
      and is_word_char(c)
  }
}

fn is_hidden(c: Char) -> Bool { unicode.is_default_ignorable(c) and extends_word(c) }

fn is_between_digits(before: Str, after: Str) -> Bool {
  before.bytes.last() is some('0'..='9') and after.bytes.first() is some('0'..='9')
}

fn is_between_initials(before: Str, after: Str) -> Bool {
  (next, some(_)) = after.cut('.') else return false
  is_one_letter(next) and ends_with_initial(before)
}

// As "U", "U.S", "non-U" and "l'O" do, but not "isn't".
fn ends_with_initial(word: Str) -> Bool {
  (start, last) = unicode.split_suffix_where(word, c => is_word_char(c) or extends_word(c))
  if not is_one_letter(last) { return false }

  mark = start.chars.next_back() else return true
  mark == '.'
    or is_hyphen(mark)
    or (is_apostrophe(mark) and is_one_letter(start[..start.size - mark.utf8_size()]))
}

fn is_one_letter(text: Str) -> Bool {
  text.chars.all(c => is_word_char(c) or extends_word(c))
    and normalize(text).char_list() is [letter]
    and unicode.is_letter(letter)
}

// Returns the normal form of a word that was typed by itself, or none if it isn't one whole word.
pub fn normalize_if_word(typed: Str) -> Text? {
  (_, rest) = unicode.split_prefix_where(typed, c => not is_word_char(c))

  // Initials such as "u.s.a" are only one word when a stop follows them, as it does in a text.
  found = rest[..word_size(rest + ".")]

  // Comparing the normal forms allows invisible characters around the word, and nothing else.
  normal = normalize(found)
  if not found.is_empty() and normal == normalize(typed) { normal } else { none }
}

// Returns the form under which a word is counted, which is the same however it was typed.
pub fn normalize(word: Str) -> Text {
  if word.bytes.all(byte => byte.is_letter()) { return word.lower_ascii() }

  var plain = ""
  for c in word.chars {
    match c {
      _ if is_apostrophe(c) => plain.push('\'')
      _ if is_hyphen(c) => plain.push('-')
      'ﬀ' => plain.add("ff")
      'ﬁ' => plain.add("fi")
      'ﬂ' => plain.add("fl")
      'ﬃ' => plain.add("ffi")
      'ﬄ' => plain.add("ffl")
      'ﬅ' | 'ﬆ' => plain.add("st")
      // `lower` would give this a second dot, however the first was typed.
      'İ' => plain.push('i')
      '\u{307}' if plain.ends_with("I") or plain.ends_with("i") => {}
      // `lower` picks a capital's form by its place in the word, so let it pick for these too.
      'σ' | 'ς' => plain.push_char('Σ')
      // These are part of Persian and Indic spelling.
      '\u{200c}' | '\u{200d}' => plain.push_char(c)
      else => if not unicode.is_default_ignorable(c) { plain.push_char(c) }
    }
  }

  unicode.nfc(unicode.lower(plain))
}
