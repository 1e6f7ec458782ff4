// `collocate counts` ranks pairs whose counts were gathered elsewhere.
import cli
import ./contingency { Table }
import ./gathered { Gathered, Mismatch }
import ./input { for_each_line }
import ./lists
import ./messages { Invalid }
import ./options { CountsOptions, Options }
import ./output { print_ranking }
import ./ranking { Pair }

pub fn run(options: Options, counts_options: CountsOptions) {
  // Before counts are listed there's been one warning if their totals disagree, and otherwise none.
  claim before print_ranking(pairs, _, _, _, _) {
    Log.line.calls.size == if share_one_total(pairs) { 0 } else { 1 }
  }

  hidden = lists.read_hidden(options.hide, entry => entry)
  counts = read_counts(counts_options)
  if counts.mismatch is some(mismatch) { warn_of(mismatch, counts_options.file?.file()) }
  print_ranking(counts.pairs(), options.word.first(), hidden, none, options)
}

fn read_counts(options: CountsOptions) -> Gathered {
  var counts = Gathered(if options.cells { :cells } else { :totals })
  for_each_line(options.file?.file(), (line, line_number) => {
    counts.add_line(line, line_number) catch problem { fail Invalid { reason: problem.message() } }
  })

  counts
}

fn warn_of(mismatch: Mismatch, file: cli.File?) {
  messages.warn(
    messages.line_of(file, mismatch.line_number),
    "the total is {mismatch.total} here, but {mismatch.first_total} on the first line of counts",
  )
}

spec fn share_one_total(pairs: [Pair]) -> Bool {
  every one in pairs, other in pairs { sum_of(one.cells) == sum_of(other.cells) }
}

spec fn sum_of(cells: Table) -> Int {
  cells.both + cells.first_only + cells.second_only + cells.neither
}
