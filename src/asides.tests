fn found_in(line: Str) -> List<Text> {
  find(line).map(aside => "{line[aside.opening..=aside.closing]}")
}

test found_in {
  "heavy rain"              => []
  "é[12]é [sic][]"          => ["[12]", "[sic]", "[]"]
  "[see [3] below]"         => ["[see [3] below]"]
  "[see [3] below"          => ["[3]"]
  "see [3] below] [x"       => ["[3]"]
  "(a) <b> ［c］ 【d】 ⟦e⟧" => []
}

test "brackets don't match across any kind of line break" {
  mark = each("\r", "\u{b}", "\u{c}", "\u{85}", "\u{2028}", "\u{2029}")
  expect found_in("[a [b]{mark}c] [d]") == ["[b]", "[d]"]
}

// Straight from the ticket's words: each "]" takes the nearest "[" before it that's still open.
fn model(line: Str) -> List<Aside> {
  var all = List<Aside>()
  for closing in 0..line.size {
    if line[closing] != ']' { continue }
    for opening in reverse 0..closing {
      if line[opening] == '\r' { break }
      if line[opening] == '[' and not all.any(aside => aside.opening == opening) {
        all.push(Aside { opening, closing })
        break
      }
    }
  }

  all.filter(inner => not all.any(outer => outer.opening < inner.opening < outer.closing))
}

// The last byte of "Å" is also the last byte of the line break U+0085.
const alphabet: List<Text> = ["[", "]", "Å", "\r"]

test "every short line has the asides that a plain model finds" {
  for number in 0..alphabet.size.pow(8) {
    line =
      List.filled_by(8, at => alphabet[number / alphabet.size.pow(at) % alphabet.size]).join("")
    expect (line, find(line)) == (line, model(line))
  }
}
