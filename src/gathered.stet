// Reads counts that were gathered elsewhere, with one pair on each line.
import ./contingency { Count, Table }
import ./ranking { Pair }

// What the four numbers after a line's two words are.
pub table Layout | columns: Str {
  totals         | "FIRST SECOND BOTH FIRST_TOTAL SECOND_TOTAL TOTAL"
  cells          | "FIRST SECOND BOTH FIRST_ONLY SECOND_ONLY NEITHER"
}

pub type Problem =
  | wrong_columns(Layout)
  | not_a_count(Text)
  | impossible_totals
  | total_too_large
  | repeated_pair

pub fn Problem.message(self) -> Text {
  match self {
    :wrong_columns(layout) => "expected {layout.columns}"
    :not_a_count(field) => "\"{field}\" isn't a whole number from 0 to {Int.max_value()}"
    :impossible_totals => "these counts can't all be true: BOTH can't be above either word's "
      + "total, and FIRST_TOTAL + SECOND_TOTAL - BOTH can't be above TOTAL"
    :total_too_large => "the cells add up to more than {Int.max_value()}"
    :repeated_pair => "this pair is on an earlier line too"
  }
}

// A line whose grand total isn't that of the first line of counts.
pub data Mismatch { line_number: Int, total: Count, first_total: Count }

pub type Gathered {
  layout: Layout,
  tables: Map<(Text, Text), Table>,
  first_total: Count? = none,
  pub readonly mismatch: Mismatch? = none,  // The earliest one.
}
  claim @first_total == @tables.entry_list().first().map(entry => entry.value.total())
  claim (@mismatch is none)
    == every entry in @tables.entry_list() { @first_total == entry.value.total() }

pub fn Gathered.new(layout: Layout) -> Gathered { Gathered { layout, tables: Map() } }

pub fn Gathered.add_line(edit self, line: Str, line_number: Int) {
  // A line is accepted if it's blank, or gives a possible table to a pair that has none yet.
  claim succeeds == (line.is_blank() or any cells: Table { gives(old self, fields(line), cells) })

  // That table is added, and the earlier ones don't change.
  claim @layout == old @layout
  claim if fails or line.is_blank() {
    identical(@tables, old @tables)
  } else {
    @tables.entry_list().last() is some(added)
      and @tables.entry_list() == (old @tables).entry_list() + [added]
      and gives(old self, fields(line), added.value)
      and added.key.0 == fields(line)[0]
      and added.key.1 == fields(line)[1]
  }

  if line.is_blank() { return }
  [first, second, a, b, c, d] = fields(line) else fail Problem.wrong_columns(@layout)
  if first.is_empty() or second.is_empty() { fail Problem.wrong_columns(@layout) }
  cells = table_from(@layout, count(a), count(b), count(c), count(d))
  words: (Text, Text) = (first, second)
  if @tables.has(words) { fail Problem.repeated_pair }
  @tables[words] = cells

  first_total = @first_total else cells.total()
  @first_total = first_total
  if @mismatch is none and cells.total() != first_total {
    @mismatch = Mismatch { line_number, total: cells.total(), first_total }
  }
}

spec fn gives(before: Gathered, columns: [Str], cells: Table) -> Bool {
  [first, second, a, b, c, d] = columns else return false
  numbers = match before.layout {
    :totals => (
      cells.both,
      cells.both + cells.first_only,
      cells.both + cells.second_only,
      cells.both + cells.first_only + cells.second_only + cells.neither,
    )
    :cells => (cells.both, cells.first_only, cells.second_only, cells.neither)
  }

  first.size > 0
    and second.size > 0
    and not before.tables.has((first, second))
    and spells(a, numbers.0)
    and spells(b, numbers.1)
    and spells(c, numbers.2)
    and spells(d, numbers.3)
}

spec fn spells(field: Str, number: Int) -> Bool {
  field.size > 0
    and (every c in field.bytes { '0' <= c <= '9' })
    and value_of_digits(field, 10) == number
}

pub fn Gathered.pairs(self) -> List<Pair> {
  claim result.size == @tables.size
  claim every at, entry in @tables.entry_list() {
    result[at] == Pair { first: entry.key.0, second: entry.key.1, cells: entry.value }
  }

  var pairs = List<Pair>()
  for (first, second), cells in @tables { pairs.push(Pair { first, second, cells }) }
  pairs
}

// A line that has tabs is split only at those, so that its words may have spaces in them.
fn fields(line: Str) -> List<Str> {
  trimmed = line.trim()
  if trimmed.has('\t') {
    trimmed.split('\t').map(field => field.trim())
  } else {
    trimmed.words().list()
  }
}

fn count(field: Str) -> Count {
  claim if succeeds {
    spells(field, result)
  } else {
    every number: Count { not spells(field, number) }
  }

  number = field.to_u64() else fail Problem.not_a_count(field)
  Count.of(number) else fail Problem.not_a_count(field)
}

fn table_from(layout: Layout, a: Count, b: Count, c: Count, d: Count) -> Table {
  match layout {
    :totals => contingency.from_totals(a, b, c, d) else fail Problem.impossible_totals
    :cells => contingency.from_cells(a, b, c, d) else fail Problem.total_too_large
  }
}
