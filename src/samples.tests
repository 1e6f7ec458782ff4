// Tables for the tests of several modules.
import ./contingency { Count, Table }

pub fn table_of(both: Count, first_only: Count, second_only: Count, neither: Count) -> Table {
  Table { both, first_only, second_only, neither }
}

type SmallCount = Int where 0 <= it <= 40

pub data SmallTable { counts: [SmallCount; 4] }

pub fn SmallTable.cells(self) -> Table { table_of(@counts[0], @counts[1], @counts[2], @counts[3]) }
