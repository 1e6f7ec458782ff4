import ./tokens { split }
import ./words { normalize_if_word }

// Every mark that ends a sentence in any script. These don't come from the code's own list.
fn stops() -> List<Char> {
  common = ".!?。？।؟։።"
  unlisted = "…‥⋯︙❓❔❕❗\u{37e}\u{5c3}\u{6dd}\u{9f7}๚๛།༎༏༐༑༒"  // Unicode's ranges lack these.
  line_breaks = "\r\u{b}\u{c}\u{85}\u{2028}\u{2029}"
  var marks = "{common}{unlisted}{line_breaks}".char_list()

  ranges = unicode.property_ranges("Sentence_Terminal") else panic("Unicode has this property")
  expect ranges.size > 100
  for range in ranges.chunks(2) {
    for code in range[0]..=range[1] {
      marks.push_unique(Char.of(u32(code)) else panic("it's a character"))
    }
  }

  marks
}

test "a sentence ends at every stop, whether or not a space, a quote or a capital follows" {
  gap = each("", " ", "” “", ") ")
  next = each("Rain", "rain")
  for mark in stops() {
    expect (mark, split("so heavy{mark}{gap}{next} fell")) == (mark, "so heavy | rain fell")
  }
}

const neighbors: List<Text> = [
  "",
  " ",
  "a",
  "1",
  "ب",
  "বৃ",
  "\u{301}",
  "\u{ad}",
  "\u{200d}",
  "-",
  "'",
  ".b.",
]

test "every stop ends a sentence wherever it stands, and is never part of a word" {
  for mark in stops() {
    if mark == '.' { continue }  // This one may be inside a number or initials.
    for before in neighbors {
      for after in neighbors {
        line = "a{before}{mark}{after}c"
        expect (line, split(line)) == (line, split("a{before}!{after}c"))
        expect normalize_if_word(line) is none
      }
    }

    expect (split("{mark}"), split("{mark}a{mark}")) == ("|", "| a |")
    expect normalize_if_word("a{mark}") is none and normalize_if_word("{mark}a") is none
  }
}

test "a character is a terminal just when it's in one of Unicode's ranges" {
  for edge in terminals {
    for code in edge - 1..=edge + 1 {
      c = Char.of(u32(code)) else panic("it's a character")
      is_listed = terminals.chunks(2).any(range => range[0] <= code <= range[1])
      expect (c, is_terminal(c)) == (c, is_listed)
    }
  }
}

test "a semicolon ends a question in Greek, and nothing in English" {
  expect split("Τι κάνεις; Καλά") == "τι κάνεις | καλά"
  expect split("Ήρθε το «1999» ; Ναι") == "ήρθε το 1999 | ναι"
  expect split("Ναι. It rained; we left") == "ναι | it rained we left"
  expect split("Τι; It rained; we left") == "τι | it rained we left"
}

test "Armenian, Hindi and Amharic sentences end at the stops that people type" {
  expect split("Նա եկավ: Անձրև էր") == "նա եկավ | անձրև էր"
  expect split("वह आया| बारिश हुई") == "वह आया | बारिश हुई"
  expect split("እሱ መጣ{each("::", "፡፡")} ዝናብ ዘነበ") == "እሱ መጣ | ዝናብ ዘነበ"
  expect split("ዝናብ{each(":", "፡")}ዘነበ") == "ዝናብ ዘነበ"  // One of those only separates words.
}

test "a stand-in for a script's stop works like that stop, and only in that script" {
  (word, stop, typed) = each(
    ("βροχή", "\u{37e}", ";"),
    ("անձրև", "։", ":"),
    ("बारिश", "।", "|"),
    ("বৃষ্টি", "।", "|"),
    ("ਮੀਂਹ", "।", "|"),
    ("ବର୍ଷା", "।", "|"),
    ("ዝናብ", "።", "::"),
    ("ዝናብ", "።", "፡፡"),
  )

  ending = each("", " ", " 1999", " Linux", "»")
  gap = each("", " ")
  expect split("{word}{ending}{typed}{gap}{word}") == split("{word}{ending}{stop}{gap}{word}")

  other = each("rain", "café", "дождь")
  expect split("{word}{stop} {other}{typed}{gap}{other}") == "{word} | {other} {other}"
}

test "a blank line is a boundary, and the end of any other line isn't" {
  expect split(each("", " \t", "\u{a0}", "\u{3000}", "\u{200b}", " \u{feff} ")) == "|"
  expect split("heavy") == "heavy"
}
