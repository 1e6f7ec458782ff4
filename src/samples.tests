// Tables and lists for the tests of several modules.
import ./contingency { Count, Table }
import ./headwords { Headwords }

pub fn table_of(both: Count, first_only: Count, second_only: Count, neither: Count) -> Table {
  Table { both, first_only, second_only, neither }
}

type SmallCount = Int where 0 <= it <= 40

pub data SmallTable { counts: [SmallCount; 4] }

pub fn SmallTable.cells(self) -> Table { table_of(@counts[0], @counts[1], @counts[2], @counts[3]) }

pub fn headwords_of(lines: [Str]) -> Headwords {
  var headwords = Headwords()
  for line in lines {
    words = line.words().map(word => "{word}")
    headwords.add(words[0], words[1..])
  }

  headwords
}
