import ./samples { every_sequence }
import ./tokens { split }

test "a word is the same however it's typed" {
  expect split("CAFÉ cafe\u{301} Don’t ex\u{ad}tra") == "café café don't extra"
  expect split("well\u{2010}known well\u{2011}known") == "well-known well-known"
  expect split("ΟΔΟΣ Straße हिन्दी") == "οδος straße हिन्दी"
}

test "a word stays whole however its apostrophe, accent or hyphen is typed" {
  expect split("пʼять don´t don‘t") == "п'ять don't don't"
  expect split("les E\u{301}.U. sont") == "les é.u | sont"
  expect split("well-\u{ad}known") == "well-known"
}

// Each of these is a plain spelling, and then the other ways of typing it.
const typings: List<List<Text>> = [
  ["é", "e\u{301}", "é\u{ad}", "E\u{200e}\u{301}"],
  ["1", "1\u{200e}"],
  ["'", "’", "‘", "ʼ", "´", "`", "＇", "'\u{2060}"],
  ["-", "\u{2010}", "\u{2011}", "-\u{ad}"],
  [".", ".\u{200e}"],
  [",", ",\u{2060}"],
  [" "],
]

test "retyping any one character of a short line changes no word and no boundary" {
  initials = each("", ".a.")
  for chosen in every_sequence(typings, 4) {
    plain = chosen.map(ways => ways[0])
    expected = split(plain.join("") + initials)
    for at, ways in chosen {
      for spelling in ways[1..] {
        line = plain[..at].join("") + spelling + plain[at + 1..].join("") + initials
        expect (line, split(line)) == (line, expected)
      }
    }
  }
}

test "case is ignored for a dotted capital I, and for a sigma that ends an abbreviation" {
  expect split("İyi iyi İYİ I\u{307}yi") == "iyi iyi iyi iyi"
  expect split("το Δ.Σ.") == split("το δ.σ.")
  expect split("sık sik") == "sık sik"  // Turkish's dotless i is another letter.
}

test "every capital counts as its small letter, anywhere in a word" {
  (before, after) = (each("", "a"), each("", "a", "\u{301}", "\u{323}"))
  for code in 0..0x20000 {
    capital = Char.of(u32(code)) else continue
    small = unicode.lower_char(capital)
    if small != capital {
      expect normalize("{before}{capital}{after}") == normalize("{before}{small}{after}")
    }
  }
}

test "every Latin ligature is split and counted like the letters that Unicode gives for it" {
  ligature = Char.of(u32(each(0xfb00..=0xfb06))) else panic("it's a character")
  letters = unicode.nfkd("{ligature}")
  for before in ["", "O", "é", "1", "a-", "a."] {
    for after in ["", "X", "\u{301}", "\u{307}", "'s", ".", ".a."] {
      expect split("{before}{ligature}{after}") == split("{before}{letters}{after}")
    }
  }
}

test "related spellings such as STRASSE and Straße are counted apart" {
  (one, other) = each(
    ("STRASSE", "Straße"),
    ("Işık", "ışık"),
    ("a\u{200d}b", "ab"),
    ("ſt", "st"),
    ("ĳs", "ijs"),
    ("ﬓ", "մն"),
    ("ａ", "a"),
  )

  expect normalize(one) != normalize(other)
}
