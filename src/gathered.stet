// Reads counts that were gathered elsewhere, with one pair on each line.
import ./contingency { Count, Table }
import ./ranking { Pair }

// What the four numbers after a line's two words are.
pub table Layout | columns: Str {
  totals         | "FIRST SECOND BOTH FIRST_TOTAL SECOND_TOTAL TOTAL"
  cells          | "FIRST SECOND BOTH FIRST_ONLY SECOND_ONLY NEITHER"
}

pub type Problem =
  | wrong_columns(Layout)
  | not_a_count(Text)
  | impossible_totals
  | total_too_large
  | repeated_pair

pub fn Problem.message(self) -> Text {
  match self {
    :wrong_columns(layout) => "expected {layout.columns}"
    :not_a_count(field) => "\"{field}\" isn't a whole number from 0 to {Int.max_value()}"
    :impossible_totals => "these counts can't all be true: BOTH can't be above either word's "
      + "total, and FIRST_TOTAL + SECOND_TOTAL - BOTH can't be above TOTAL"
    :total_too_large => "the cells add up to more than {Int.max_value()}"
    :repeated_pair => "this pair is on an earlier line too"
  }
}

pub type Gathered { layout: Layout, tables: Map<(Text, Text), Table> }

pub fn Gathered.new(layout: Layout) -> Gathered { Gathered { layout, tables: Map() } }

pub fn Gathered.add_line(edit self, line: Str) {
  if line.is_blank() { return }
  [first, second, a, b, c, d] = fields(line) else fail Problem.wrong_columns(@layout)
  if first.is_empty() or second.is_empty() { fail Problem.wrong_columns(@layout) }
  cells = table_from(@layout, count(a), count(b), count(c), count(d))
  words: (Text, Text) = (first, second)
  if @tables.has(words) { fail Problem.repeated_pair }
  @tables[words] = cells
}

pub fn Gathered.pairs(self) -> List<Pair> {
  var pairs = List<Pair>()
  for (first, second), cells in @tables { pairs.push(Pair { first, second, cells }) }
  pairs
}

// A line that has tabs is split only at those, so that its words may have spaces in them.
fn fields(line: Str) -> List<Str> {
  trimmed = line.trim()
  if trimmed.has('\t') {
    trimmed.split('\t').map(field => field.trim())
  } else {
    trimmed.words().list()
  }
}

fn count(field: Str) -> Count {
  number = field.to_u64() else fail Problem.not_a_count(field)
  Count.of(number) else fail Problem.not_a_count(field)
}

fn table_from(layout: Layout, a: Count, b: Count, c: Count, d: Count) -> Table {
  match layout {
    :totals => contingency.from_totals(a, b, c, d) else fail Problem.impossible_totals
    :cells => contingency.from_cells(a, b, c, d) else fail Problem.total_too_large
  }
}
