// Says which marks and lines end a sentence.
//
// A missed boundary would pair words from different sentences, while an extra one only loses a few
// pairings. So wherever it's unclear whether a sentence ends, as after "Dr.", it does.
import unicode
import ./characters { is_word_char }

// The scripts of a sentence's words so far, apart from those in ASCII. Some marks depend on them.
pub type Scripts = List<unicode.Script>

pub fn ends_sentence(c: Char) -> Bool {
  match c {
    '.' | '!' | '?' | '…' | '\u{37e}' => true  // The last is the Greek question mark.
    _ if is_line_break(c) => true

    // Unicode doesn't list these, nor the ellipsis above.
    '‥' | '⋯' | '︙' | '❓'..='❕' | '❗' => true
    '\u{5c3}' | '\u{e5a}' | '\u{e5b}' | '\u{f0d}'..='\u{f12}' => true  // Hebrew, Thai and Tibetan.
    '\u{6dd}' => true  // The end of an Arabic verse.
    '\u{9f7}' => true  // This is meant for sums of money, but is typed for the Bengali stop.
    else => Int(c) > 127 and is_terminal(c)
  }
}

// The first and last code points of each range, in turn.
const terminals: List<Int> =
  unicode.property_ranges("Sentence_Terminal") else panic("Unicode has this property")

// A character is in a range if the next entry of the list closes one, or is that very character.
fn is_terminal(c: Char) -> Bool {
  next = terminals.partition_point(code => code < Int(c))
  next % 2 == 1 or terminals.get(next) == Int(c)
}

// The kinds of break other than a line feed.
pub fn is_line_break(c: Char) -> Bool {
  c is '\r' | '\u{b}' | '\u{c}' | '\u{85}' | '\u{2028}' | '\u{2029}'
}

// Some scripts' stops are often typed as other marks that look like them.
pub fn starts_with_stand_in(text: Str, script: unicode.Script) -> Bool {
  match script {
    :greek => text.starts_with(";")
    :armenian => text.starts_with(":")
    :devanagari | :bengali | :gurmukhi | :oriya => text.starts_with("|")
    :ethiopic => text.starts_with("::") or text.starts_with("፡፡")
    else => false
  }
}

pub fn looks_blank(line: Str) -> Bool {
  unicode.trim_where(line, c => c.is_space() or unicode.is_default_ignorable(c)).is_empty()
}

// Such as "=====" or "* * *". Text with one token on each line has shorter ones, such as "--".
pub fn is_dividing_line(line: Str) -> Bool {
  var visible = 0
  for c in line.chars {
    if is_word_char(c) { return false }
    if is_visible(c) { visible += 1 }
  }

  visible >= 3
}

fn is_visible(c: Char) -> Bool {
  not (c.is_space() or unicode.is_default_ignorable(c) or unicode.category(c) is :control)
}
