// Finds the asides in a line of text, such as "[12]" and "[see [3] below]".
import ./sentences

// The byte offsets of a "[" and of the "]" that matches it.
pub data Aside { opening: Size, closing: Size }

// Returns the asides from left to right, apart from those that are inside another.
pub fn find(line: Str) -> List<Aside> {
  claim are_in_order(result, line.size)
  claim every aside in result { is_aside(line, aside.opening, aside.closing) }

  // No aside is missed.
  claim every closing in 0..line.size, opening in 0..closing {
    if is_aside(line, opening, closing) { is_covered(result, opening, closing) }
  }

  // A stray bracket can't swallow a line break, and a line that lacks either bracket loses nothing.
  claim every aside in result {
    line[aside.opening] == '['
      and line[aside.closing] == ']'
      and every at in aside.opening..aside.closing { not has_break_at(line, at) }
  }

  var asides = List<Aside>(), open = List<Size>()
  for at, byte in line.bytes {
    invariant open == still_open(line, at)
    invariant every later in 0..open.size, earlier in 0..later { open[earlier] < open[later] }
    invariant every opening in open {
      opening < at
        and line[opening] == '['
        and every inside in opening..at { not has_break_at(line, inside) }
    }

    invariant every opening in open, aside in asides {
      opening < aside.opening or aside.closing < opening
    }

    invariant are_in_order(asides, at)

    invariant every closing in 0..at, opening in 0..closing {
      if is_aside(line, opening, closing) { is_covered(asides, opening, closing) }
    }

    if byte == '[' {
      open.push(at)
    } else if byte == ']' {
      opening = open.pop() else continue
      while asides.last() is some(inner) and inner.opening > opening { asides.pop() }
      asides.push(Aside { opening, closing: at })
    } else if not open.is_empty() and has_break_at(line, at) {
      open.clear()
    }
  }

  asides
}

// This searches by halves, so the asides have to be in order and apart, as `find` returns them.
pub fn is_inside(asides: [Aside], at: Int) -> Bool {
  next = asides.partition_point(aside => aside.closing < at)
  asides.get(next) is some(aside) and aside.opening < at
}

// Files are only split at line feeds, so what's read as one line may have other kinds of break.
fn has_break_at(line: Str, at: Int) -> Bool {
  line.bytes.decode_char(at) is some((c, _)) and sentences.is_line_break(c)
}

// Each "]" matches the nearest "[" before it that's still open.
spec fn is_aside(line: Str, opening: Int, closing: Int) -> Bool {
  line.get(closing) == ']' and still_open(line, closing).last() == opening
}

// The offset of each "[" before `end` that has had no match or line break since.
spec fn still_open(line: Str, end: Int) -> [Int] {
  if not (0 < end <= line.size) { return [] }
  before = still_open(line, end - 1)
  match line[end - 1] {
    '[' => before + [end - 1]
    ']' => before[..max(before.size - 1, 0)]
    else => if has_break_at(line, end - 1) { [] } else { before }
  }
}

spec fn are_in_order(asides: [Aside], end: Int) -> Bool {
  (every aside in asides { aside.opening < aside.closing < end })
    and every later in 0..asides.size, earlier in 0..later {
      asides[earlier].closing < asides[later].opening
    }
}

spec fn is_covered(asides: [Aside], opening: Int, closing: Int) -> Bool {
  any aside in asides { aside.opening <= opening and closing <= aside.closing }
}
