// Tables, lists and lines for the tests of several modules.
import ./contingency { Count, Table }
import ./headwords { Headwords }

pub fn table_of(both: Count, first_only: Count, second_only: Count, neither: Count) -> Table {
  Table { both, first_only, second_only, neither }
}

type SmallCount = Int where 0 <= it <= 40

pub data SmallTable { counts: [SmallCount; 4] }

pub fn SmallTable.cells(self) -> Table { table_of(@counts[0], @counts[1], @counts[2], @counts[3]) }

pub fn headwords_of(lines: [Str]) -> Headwords {
  var headwords = Headwords()
  for line in lines {
    words = line.words().map(word => "{word}")
    headwords.add(words[0], words[1..])
  }

  headwords
}

// Returns every way of choosing `length` of the items in order, with repeats.
pub fn every_sequence<T: Copy>(items: [T], length: Size) -> List<List<T>> {
  List.filled_by(
    items.size.pow(length),
    number => List.filled_by(length, at => items[number / items.size.pow(at) % items.size]),
  )
}

// Returns every line that's made of `length` of the parts.
pub fn every_line(parts: [Text], length: Size) -> List<Text> {
  every_sequence(parts, length).map(chosen => chosen.join(""))
}
