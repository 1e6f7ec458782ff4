// Prints the ranking that either command ends with.
import io
import ./forms { Written }
import ./options { Options }
import ./ranking { Pair }
import ./report
import ./shortlist { Selection }

pub fn print_ranking(
  pairs: [Pair],
  word: Text?,
  take hidden: Set<Text>,
  written: Written?,
  options: Options,
) {
  claim before report.write(listed, _, _, _) { ranking.is_ranked(listed, options.measure) }

  selection = Selection { min_count: options.min_count, word, hidden, top: options.top }
  entries = shortlist.choose(pairs, selection, options.measure)
  forms = written?.forms_of(entries)
  io.with_stdout(add => report.write(entries, forms, options.format, add))
}
