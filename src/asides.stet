// Finds the asides in a line of text, such as "[12]" and "[see [3] below]".
import ./tokens

// The byte offsets of a "[" and of the "]" that matches it.
pub data Aside { opening: Size, closing: Size }

// Returns the asides from left to right, apart from those that are inside another.
pub fn find(line: Str) -> List<Aside> {
  var asides = List<Aside>(), open = List<Size>()
  for at, byte in line.bytes {
    if byte == '[' {
      open.push(at)
    } else if byte == ']' {
      opening = open.pop() else continue
      while asides.last() is some(inner) and inner.opening > opening { asides.pop() }
      asides.push(Aside { opening, closing: at })
    } else if not open.is_empty() and has_break_at(line, at) {
      open.clear()
    }
  }

  asides
}

// Files are only split at line feeds, so what's read as one line may have other kinds of break.
fn has_break_at(line: Str, at: Int) -> Bool {
  line.bytes.decode_char(at) is some((c, _)) and tokens.is_line_break(c)
}
