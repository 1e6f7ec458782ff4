// Returns the line's words, with a bar for each boundary.
fn split(line: Str) -> Text {
  var parts = List<Text>()
  _ = scan(
    line,
    [],
    [],
    token => parts.push(if token is :word(word) { normalize(word) } else { "|" }),
  )
  parts.join(" ")
}

test "a sentence ends at its mark, whatever follows" {
  mark = each(".", "!", "?", "…", "。", "？", "।", "؟", "։", "።", "\u{37e}", "\u{2029}", "\r")
  gap = each("", " ", "” “", ") ")
  next = each("Rain", "rain")
  expect split("so heavy{mark}{gap}{next} fell") == "so heavy | rain fell"
}

test "so it does at the marks that Unicode doesn't list" {
  mark = each("‥", "⋯", "︙", "❓", "❔", "❕", "❗", "\u{5c3}", "๚", "๛", "།", "༎", "༒")
  expect split("so heavy{mark} Rain fell") == "so heavy | rain fell"
}

test "a semicolon ends a question in Greek, and nothing in English" {
  expect split("Τι κάνεις; Καλά") == "τι κάνεις | καλά"
  expect split("Ήρθε το «1999» ; Ναι") == "ήρθε το 1999 | ναι"
  expect split("Ναι. It rained; we left") == "ναι | it rained we left"
  expect split("Τι; It rained; we left") == "τι | it rained we left"
}

test "Armenian, Hindi and Amharic sentences end at the stops that people type" {
  expect split("Նա եկավ: Անձրև էր") == "նա եկավ | անձրև էր"
  expect split("वह आया| बारिश हुई") == "वह आया | बारिश हुई"
  expect split("እሱ መጣ{each("::", "፡፡")} ዝናብ ዘነበ") == "እሱ መጣ | ዝናብ ዘነበ"
  expect split("ዝናብ{each(":", "፡")}ዘነበ") == "ዝናብ ዘነበ"  // One of those only separates words.
}

test "a stand-in for a script's stop works like that stop, and only in that script" {
  (word, stop, typed) = each(
    ("βροχή", "\u{37e}", ";"),
    ("անձրև", "։", ":"),
    ("बारिश", "।", "|"),
    ("বৃষ্টি", "।", "|"),
    ("ਮੀਂਹ", "।", "|"),
    ("ବର୍ଷା", "।", "|"),
    ("ዝናብ", "።", "::"),
    ("ዝናብ", "።", "፡፡"),
  )

  ending = each("", " ", " 1999", " Linux", "»")
  gap = each("", " ")
  expect split("{word}{ending}{typed}{gap}{word}") == split("{word}{ending}{stop}{gap}{word}")

  other = each("rain", "café", "дождь")
  expect split("{word}{stop} {other}{typed}{gap}{other}") == "{word} | {other} {other}"
}

test "a blank line is a boundary, and the end of any other line isn't" {
  expect split(each("", " \t", "\u{a0}", "\u{3000}", "\u{200b}", " \u{feff} ")) == "|"
  expect split("heavy") == "heavy"
}

test "other punctuation only separates words" {
  expect split("cold, wet; (very) _heavy_: \"rain\"—and--'wind'")
    == "cold wet very heavy rain and wind"
}

test "some marks are inside a word" {
  expect split("don't well-known 3.14 1,000 dogs' pre- and")
    == "don't well-known 3.14 1,000 dogs pre and"
  expect split("in 1999. 20 came") == "in 1999 | 20 came"
}

test "an abbreviation is one word, and may end its sentence" {
  expect split("the U.S.A. Heavy rain") == "the u.s.a | heavy rain"
  expect split("Elm Dr. Heavy rain") == "elm dr | heavy rain"
  expect split("plan B.I agree.") == "plan b | i agree |"
}

test "initials may start after any hyphen, or after a first letter and its apostrophe" {
  expect split("non-U.S. firms") == "non-u.s | firms"
  expect split("l'ex-anti-U.R.S.S. a") == "l'ex-anti-u.r.s.s | a"
  expect split("l'O.N.U. a") == "l'o.n.u | a"
}

test "initials are cut after any other apostrophe, and if they have no last stop" {
  expect split("isn't.U.S.") == "isn't | u.s |"
  expect split("dell'O.N.U.") == "dell'o | n.u |"
  expect split("anti-l'O.N.U.") == "anti-l'o | n.u |"
  expect split("U.S.A today") == "u.s | a today"
  expect split("non-U.S firms") == "non-u | s firms"
}

test "a word is the same however it's typed" {
  expect split("CAFÉ cafe\u{301} Don’t ex\u{ad}tra") == "café café don't extra"
  expect split("well\u{2010}known well\u{2011}known") == "well-known well-known"
  expect split("ΟΔΟΣ Straße हिन्दी") == "οδος straße हिन्दी"
}

test "and it's split the same way" {
  expect split("пʼять don´t don‘t") == "п'ять don't don't"
  expect split("les E\u{301}.U. sont") == "les é.u | sont"
  expect split("well-\u{ad}known") == "well-known"
}

// Each of these is a plain spelling, and then the other ways of typing it.
const spellings: List<List<Text>> = [
  ["é", "e\u{301}", "é\u{ad}", "E\u{200e}\u{301}"],
  ["1", "1\u{200e}"],
  ["'", "’", "‘", "ʼ", "´", "`", "＇", "'\u{2060}"],
  ["-", "\u{2010}", "\u{2011}", "-\u{ad}"],
  [".", ".\u{200e}"],
  [",", ",\u{2060}"],
  [" "],
]

test "retyping any one character of a short line changes no word and no boundary" {
  initials = each("", ".a.")
  for number in 0..spellings.size.pow(4) {
    chosen = List.filled_by(4, at => number / spellings.size.pow(at) % spellings.size)
    plain = chosen.map(index => spellings[index][0])
    expected = split(plain.join("") + initials)
    for at, index in chosen {
      for spelling in spellings[index][1..] {
        line = plain[..at].join("") + spelling + plain[at + 1..].join("") + initials
        expect (line, split(line)) == (line, expected)
      }
    }
  }
}

test "case is ignored for a dotted capital I, and for a sigma that ends an abbreviation" {
  expect split("İyi iyi İYİ I\u{307}yi") == "iyi iyi iyi iyi"
  expect split("το Δ.Σ.") == split("το δ.σ.")
  expect split("sık sik") == "sık sik"  // Turkish's dotless i is another letter.
}

test "every capital counts as its small letter, anywhere in a word" {
  (before, after) = (each("", "a"), each("", "a", "\u{301}", "\u{323}"))
  for code in 0..0x20000 {
    capital = Char.of(u32(code)) else continue
    small = unicode.lower_char(capital)
    if small != capital {
      expect normalize("{before}{capital}{after}") == normalize("{before}{small}{after}")
    }
  }
}

test "every Latin ligature is split and counted like the letters that Unicode gives for it" {
  ligature = Char.of(u32(each(0xfb00..=0xfb06))) else panic("it's a character")
  letters = unicode.nfkd("{ligature}")
  for before in ["", "O", "é", "1", "a-", "a."] {
    for after in ["", "X", "\u{301}", "\u{307}", "'s", ".", ".a."] {
      expect split("{before}{ligature}{after}") == split("{before}{letters}{after}")
    }
  }
}

test "the other spellings that Unicode relates are still counted apart" {
  (one, other) = each(
    ("STRASSE", "Straße"),
    ("Işık", "ışık"),
    ("a\u{200d}b", "ab"),
    ("ſt", "st"),
    ("ĳs", "ijs"),
    ("ﬓ", "մն"),
    ("ａ", "a"),
  )

  expect normalize(one) != normalize(other)
}

test "a letter that's invisible isn't a word" { expect split("a \u{3164} b") == "a b" }

test "no word is empty, or holds a mark that always ends a sentence" (line: Text) {
  _ = scan(line, [], [], token => if token is :word(word) {
    expect not normalize(word).is_empty()
    expect word.chars.all(c => c == '.' or not ends_sentence(c))
  })
}

test "every character that Unicode calls a sentence terminal is a boundary" {
  ranges = unicode.property_ranges("Sentence_Terminal") else panic("Unicode has this property")
  expect ranges.size > 100
  for range in ranges.chunks(2) {
    for code in range[0]..=range[1] {
      mark = Char.of(u32(code)) else panic("it's a character")
      expect split("so heavy{mark}rain fell") == "so heavy | rain fell"
    }
  }
}

// All the stops but ".", which may be inside a word. These don't come from the code's own list.
fn stops() -> List<Char> {
  var marks = (
    "…‥⋯︙❓❔❕❗\u{37e}\u{5c3}\u{6dd}\u{9f7}๚๛།༎༏༐༑༒" + "\r\u{b}\u{c}\u{85}\u{2028}\u{2029}"
  ).char_list()
  ranges = unicode.property_ranges("Sentence_Terminal") else panic("Unicode has this property")
  for range in ranges.chunks(2) {
    for code in range[0]..=range[1] {
      marks.push(Char.of(u32(code)) else panic("it's a character"))
    }
  }

  marks.filter(mark => mark != '.')
}

const neighbors: List<Text> = [
  "",
  " ",
  "a",
  "1",
  "ب",
  "বৃ",
  "\u{301}",
  "\u{ad}",
  "\u{200d}",
  "-",
  "'",
  ".b.",
]

test "every stop ends a sentence wherever it stands, and is never part of a word" {
  for mark in stops() {
    for before in neighbors {
      for after in neighbors {
        line = "a{before}{mark}{after}c"
        expect (line, split(line)) == (line, split("a{before}!{after}c"))
        expect normalize_if_word(line) is none
      }
    }

    expect (split("{mark}"), split("{mark}a{mark}")) == ("|", "| a |")
    expect normalize_if_word("a{mark}") is none and normalize_if_word("{mark}a") is none
  }
}

// Which marks are inside a word depends on their neighbors, so this tries all the short lines.
const alphabet: List<Text> = ["a", "1", ".", "!", "-", "'", " "]

// Whether the stop is in a number, or is between two initials that have another stop after them.
fn is_inner_stop(line: Str, at: Int) -> Bool {
  (before, after) = (line[..at], line[at + 1..])
  if before.ends_with("1") and after.starts_with("1") { return true }
  before.strip_suffix("a") is some(start) and may_precede_initial(start) and after.starts_with("a.")
}

// An initial is a letter by itself. If it follows an apostrophe that's inside a word, then just the
// word's first letter is before that.
fn may_precede_initial(text: Str) -> Bool {
  if text.strip_suffix("a'") is some(start) {
    not ["a", "1", "a-", "1-", "a'", "1'"].any(ending => start.ends_with(ending))
  } else {
    not ["a", "1", "1'"].any(ending => text.ends_with(ending))
  }
}

test "no letter, digit or sentence's end is lost from any short line" {
  initials = each("", ".a.")
  for number in 0..alphabet.size.pow(6) {
    parts = List.filled_by(6, at => alphabet[number / alphabet.size.pow(at) % alphabet.size])
    line = parts.join("") + initials
    var expected = "", found = ""
    for at, byte in line.bytes {
      if byte is 'a' | '1' { expected.push(byte) }
      if byte == '!' or (byte == '.' and not is_inner_stop(line, at)) { expected.push('|') }
    }

    _ = scan(line, [], [], token => match token {
      :word(word) => found.add(word.replace(".", "").replace("-", "").replace("'", ""))
      :boundary => found.push('|')
    })

    has_word = line.has('a') or line.has('1')
    divides = line.is_blank() or (not has_word and line.replace(" ", "").size >= 3)
    expect (line, found) == (line, if divides { "|" } else { expected })
  }
}

test "a word that's typed by itself has to be whole, with no punctuation around it" {
  (typed, normal) = each(
    ("Rain", "rain"),
    ("ﬁnd", "find"),
    ("Don’t", "don't"),
    ("U.S.A", "u.s.a"),
    ("well\u{2010}known", "well-known"),
    ("1,000.5", "1,000.5"),
    ("\u{200f}גשם\u{200f}", "גשם"),
  )

  expect normalize_if_word(typed) == normal
  expect normalize_if_word("{typed}{each(",", ".", "'", "-", " the", "\u{200b}the")}") is none
  expect normalize_if_word("{each("(", ".", "'", "-", "\u{301}", "\u{a0}")}{typed}") is none
}

test "marks alone aren't a word, and nor are two words with no space between them" {
  typed = each("", "->", "\u{2bc}", "\u{200f}", "rains,rained", "dr.smith", "a.bc", "a--b", "a\rb")
  expect normalize_if_word(typed) is none
}

// Whether a mark is inside a word depends on which of these are around it.
const word_parts: List<Text> = ["a", "É", "ﬁ", "1", ".", ",", "’", "-", "\u{301}", "\u{ad}"]

test "any word that a text has is accepted by itself, both as it's typed and as it's listed" {
  initials = each("", ".a.")
  for number in 0..word_parts.size.pow(5) {
    parts = List.filled_by(5, at => word_parts[number / word_parts.size.pow(at) % word_parts.size])
    _ = scan(parts.join("") + initials, [], [], token => if token is :word(word) {
      listed = normalize(word)
      expect (word, normalize_if_word(word), normalize_if_word(listed)) == (word, listed, listed)
    })
  }
}
