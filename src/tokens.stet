// Reads a line of text as a series of words and sentence boundaries.
import unicode
import ./asides { Aside, is_inside }
import ./characters { is_word_char }
import ./sentences { Scripts, ends_sentence, is_dividing_line, looks_blank, starts_with_stand_in }
import ./words { word_size }

pub type Token = word(Str) | boundary

// A sentence may go on in the next line, unless this is a blank or dividing one. So this takes the
// scripts of the sentence that's open before the line, and returns those of the one open after it.
//
// Only the words of the skipped asides are left out. They're still read, so no boundary changes.
pub inline fn scan(line: Str, skipped: [Aside], take open: Scripts, handle: fn(Token)) -> Scripts {
  if looks_blank(line) or is_dividing_line(line) {
    handle(:boundary)
    return []
  }

  var rest = line, scripts = open
  while rest.chars.first() is some(next) {
    if is_word_char(next) {
      word = rest[..word_size(rest)]
      if not word.is_ascii() {
        for c in word.chars { scripts.push_unique(unicode.script(c)) }
      }

      if skipped.is_empty() or not is_inside(skipped, line.size - rest.size) { handle(:word(word)) }
      rest = rest[word.size..]
    } else {
      if ends_sentence(next) or scripts.any(script => starts_with_stand_in(rest, script)) {
        handle(:boundary)
        scripts.clear()
      }

      rest = rest[next.utf8_size()..]
    }
  }

  scripts
}
