import ./samples { every_line }
import ./spellings { normalize }

// Returns the line's words, with a bar for each boundary, and the scripts that it leaves open.
pub fn scanned(line: Str, skipped: [Aside]) -> (List<Text>, Scripts) {
  var parts = List<Text>()
  scripts = scan(line, skipped, [], token => match token {
    :word(word) => parts.push(word)
    :boundary => parts.push("|")
  })

  (parts, scripts)
}

// Returns the line's words in their normal form, and its bars, with spaces between them.
pub fn split(line: Str) -> Text {
  (parts, _) = scanned(line, [])
  parts.map(part => normalize(part)).join(" ")
}

test "no word is empty, or holds a mark that always ends a sentence" (line: Text) {
  _ = scan(line, [], [], token => if token is :word(word) {
    expect not normalize(word).is_empty()
    expect word.chars.all(c => c == '.' or not ends_sentence(c))
  })
}

// Which marks are inside a word depends on their neighbors, so this tries all the short lines.
const alphabet: List<Text> = ["a", "1", ".", "!", "-", "'", " "]

// Whether the stop is in a number, or is between two initials that have another stop after them.
fn is_inner_stop(line: Str, at: Int) -> Bool {
  (before, after) = (line[..at], line[at + 1..])
  if before.ends_with("1") and after.starts_with("1") { return true }
  before.strip_suffix("a") is some(start) and may_precede_initial(start) and after.starts_with("a.")
}

// An initial is a letter by itself. If it follows an apostrophe that's inside a word, then just the
// word's first letter is before that.
fn may_precede_initial(text: Str) -> Bool {
  if text.strip_suffix("a'") is some(start) {
    not ["a", "1", "a-", "1-", "a'", "1'"].any(ending => start.ends_with(ending))
  } else {
    not ["a", "1", "1'"].any(ending => text.ends_with(ending))
  }
}

test "no letter, digit or sentence's end is lost from any short line" {
  initials = each("", ".a.")
  for start in every_line(alphabet, 6) {
    line = start + initials
    var expected = "", found = ""
    for at, byte in line.bytes {
      if byte is 'a' | '1' { expected.push(byte) }
      if byte == '!' or (byte == '.' and not is_inner_stop(line, at)) { expected.push('|') }
    }

    _ = scan(line, [], [], token => match token {
      :word(word) => found.add(word.replace(".", "").replace("-", "").replace("'", ""))
      :boundary => found.push('|')
    })

    has_word = line.has('a') or line.has('1')
    divides = line.is_blank() or (not has_word and line.replace(" ", "").size >= 3)
    expect (line, found) == (line, if divides { "|" } else { expected })
  }
}
