// Why adding up some rows of a tally is as good as counting again.

// `rows` has one row for each key in `found`, with the number of times that it's there.
pub proof fn adds_up<Row: Exact, Key: Exact>(
  rows: [Row],
  key_of: fn(Row) -> Key,
  count_in: fn(Row) -> Int,
  found: [Key],
  is_wanted: fn(Key) -> Bool,
) {
  require every later in 0..rows.size, earlier in 0..later {
    key_of(rows[earlier]) != key_of(rows[later])
  }

  require every row in rows { count_in(row) == found.count_of(key_of(row)) }
  require every key in found {
    any row in rows { key_of(row) == key }
  }

  claim rows.sum(row => if is_wanted(key_of(row)) { count_in(row) } else { 0 })
    == found.count(is_wanted)

  last = rows.last() else return
  adds_up(
    rows[..rows.size - 1],
    key_of,
    count_in,
    found.filter(key => key != key_of(last)),
    is_wanted,
  )
}
