import ./samples { every_line }
import ./tokens { scan, split }

test "commas, quotes, brackets and dashes separate words, and end no sentence" {
  expect split("cold, wet; (very) _heavy_: \"rain\"—and--'wind'")
    == "cold wet very heavy rain and wind"
}

test "an apostrophe, a hyphen or a number's comma or stop may be inside a word" {
  expect split("don't well-known 3.14 1,000 dogs' pre- and")
    == "don't well-known 3.14 1,000 dogs pre and"
  expect split("in 1999. 20 came") == "in 1999 | 20 came"
}

test "a letter that's invisible isn't a word" { expect split("a \u{3164} b") == "a b" }

test "an abbreviation is one word, and may end its sentence" {
  expect split("the U.S.A. Heavy rain") == "the u.s.a | heavy rain"
  expect split("Elm Dr. Heavy rain") == "elm dr | heavy rain"
  expect split("plan B.I agree.") == "plan b | i agree |"
}

test "initials may start after any hyphen, or after a first letter and its apostrophe" {
  expect split("non-U.S. firms") == "non-u.s | firms"
  expect split("l'ex-anti-U.R.S.S. a") == "l'ex-anti-u.r.s.s | a"
  expect split("l'O.N.U. a") == "l'o.n.u | a"
}

test "initials are cut after an apostrophe later in a word, and if they have no last stop" {
  expect split("isn't.U.S.") == "isn't | u.s |"
  expect split("dell'O.N.U.") == "dell'o | n.u |"
  expect split("anti-l'O.N.U.") == "anti-l'o | n.u |"
  expect split("U.S.A today") == "u.s | a today"
  expect split("non-U.S firms") == "non-u | s firms"
}

test "a word that's typed by itself has to be whole, with no punctuation around it" {
  (typed, normal) = each(
    ("Rain", "rain"),
    ("ﬁnd", "find"),
    ("Don’t", "don't"),
    ("U.S.A", "u.s.a"),
    ("well\u{2010}known", "well-known"),
    ("1,000.5", "1,000.5"),
    ("\u{200f}גשם\u{200f}", "גשם"),
  )

  expect normalize_if_word(typed) == normal
  expect normalize_if_word("{typed}{each(",", ".", "'", "-", " the", "\u{200b}the")}") is none
  expect normalize_if_word("{each("(", ".", "'", "-", "\u{301}", "\u{a0}")}{typed}") is none
}

test "marks alone aren't a word, and nor are two words with no space between them" {
  typed = each("", "->", "\u{2bc}", "\u{200f}", "rains,rained", "dr.smith", "a.bc", "a--b", "a\rb")
  expect normalize_if_word(typed) is none
}

// Whether a mark is inside a word depends on which of these are around it.
const word_parts: List<Text> = ["a", "É", "ﬁ", "1", ".", ",", "’", "-", "\u{301}", "\u{ad}"]

test "any word that a text has is accepted by itself, both as it's typed and as it's listed" {
  initials = each("", ".a.")
  for start in every_line(word_parts, 5) {
    _ = scan(start + initials, [], [], token => if token is :word(word) {
      listed = normalize(word)
      expect (word, normalize_if_word(word), normalize_if_word(listed)) == (word, listed, listed)
    })
  }
}
