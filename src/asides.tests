import ./tokens

fn found_in(line: Str) -> List<Text> {
  find(line).map(aside => "{line[aside.opening..=aside.closing]}")
}

test found_in {
  "heavy rain"              => []
  "é[12]é [sic][]"          => ["[12]", "[sic]", "[]"]
  "[see [3] below]"         => ["[see [3] below]"]
  "[see [3] below"          => ["[3]"]
  "see [3] below] [x"       => ["[3]"]
  "(a) <b> ［c］ 【d】 ⟦e⟧" => []
}

test "brackets don't match across any kind of line break" {
  mark = each("\r", "\u{b}", "\u{c}", "\u{85}", "\u{2028}", "\u{2029}")
  expect found_in("[a [b]{mark}c] [d]") == ["[b]", "[d]"]
}

// Straight from the ticket's words: each "]" takes the nearest "[" before it that's still open.
fn model(line: Str) -> List<Aside> {
  var all = List<Aside>()
  for closing in 0..line.size {
    if line[closing] != ']' { continue }
    for opening in reverse 0..closing {
      if line[opening] == '\r' { break }
      if line[opening] == '[' and not all.any(aside => aside.opening == opening) {
        all.push(Aside { opening, closing })
        break
      }
    }
  }

  all.filter(inner => not all.any(outer => outer.opening < inner.opening < outer.closing))
}

// The last byte of "Å" is also the last byte of the line break U+0085.
const alphabet: List<Text> = ["[", "]", "Å", "\r"]

test "every short line has the asides that a plain model finds" {
  for number in 0..alphabet.size.pow(8) {
    line =
      List.filled_by(8, at => alphabet[number / alphabet.size.pow(at) % alphabet.size]).join("")
    expect (line, find(line)) == (line, model(line))
  }
}

// Returns the line's words, with a bar for each boundary, and the scripts that it leaves open.
fn scanned(line: Str, skipped: [Aside]) -> (List<Text>, sentences.Scripts) {
  var parts = List<Text>()
  scripts = tokens.scan(line, skipped, [], token => match token {
    :word(word) => parts.push(word)
    :boundary => parts.push("|")
  })

  (parts, scripts)
}

// Whether a stop or a semicolon ends a sentence depends on the words around it.
const sentence_parts: List<Text> = ["[", "]", "β", "1", ".", ";"]

test "skipping a short line's asides leaves out their words, and changes nothing else" {
  count = sentence_parts.size
  for number in 0..count.pow(6) {
    line = List.filled_by(6, at => sentence_parts[number / count.pow(at) % count]).join("")
    (parts, scripts) = scanned(line, [])
    var kept = List<Text>(), end = 0
    for part in parts {
      if part != "|" {
        start = end + (line[end..].find_bytes(part) else panic("the word is from this line"))
        end = start + part.size
        if model(line).any(aside => aside.opening < start < aside.closing) { continue }
      }

      kept.push(part)
    }

    expect (line, scanned(line, find(line))) == (line, (kept, scripts))
  }
}
