import ./samples { every_line }
import ./tokens { scanned }

fn found_in(line: Str) -> List<Text> {
  find(line).map(aside => "{line[aside.opening..=aside.closing]}")
}

test found_in {
  "heavy rain"              => []
  "é[12]é [sic][]"          => ["[12]", "[sic]", "[]"]
  "[see [3] below]"         => ["[see [3] below]"]
  "[see [3] below"          => ["[3]"]
  "see [3] below] [x"       => ["[3]"]
  "(a) <b> ［c］ 【d】 ⟦e⟧" => []
}

test "brackets don't match across any kind of line break" {
  mark = each("\r", "\u{b}", "\u{c}", "\u{85}", "\u{2028}", "\u{2029}")
  expect found_in("[a [b]{mark}c] [d]") == ["[b]", "[d]"]
}

// A slow model, in which each "]" takes the nearest "[" before it that's still open.
fn model(line: Str) -> List<Aside> {
  var all = List<Aside>()
  for closing in 0..line.size {
    if line[closing] != ']' { continue }
    for opening in reverse 0..closing {
      if line[opening] == '\r' { break }
      if line[opening] == '[' and not all.any(aside => aside.opening == opening) {
        all.push(Aside { opening, closing })
        break
      }
    }
  }

  all.filter(inner => not all.any(outer => outer.opening < inner.opening < outer.closing))
}

// The last byte of "Å" is also the last byte of the line break U+0085.
const alphabet: List<Text> = ["[", "]", "Å", "\r"]

test "every short line has the asides that a plain model finds" {
  for line in every_line(alphabet, 8) { expect (line, find(line)) == (line, model(line)) }
}

// Whether a stop or a semicolon ends a sentence depends on the words around it.
const sentence_parts: List<Text> = ["[", "]", "β", "1", ".", ";"]

test "skipping a short line's asides leaves out their words, and changes nothing else" {
  for line in every_line(sentence_parts, 6) {
    (parts, scripts) = scanned(line, [])
    var kept = List<Text>(), end = 0
    for part in parts {
      if part != "|" {
        start = end + (line[end..].find_bytes(part) else panic("the word is from this line"))
        end = start + part.size
        if model(line).any(aside => aside.opening < start < aside.closing) { continue }
      }

      kept.push(part)
    }

    expect (line, scanned(line, find(line))) == (line, (kept, scripts))
  }
}
