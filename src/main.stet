// The command line, and the reading and writing that it asks for.
import cli
import io
import ./contingency { Table }
import ./corpus { Corpus }
import ./forms { Written }
import ./gathered { Gathered, Mismatch }
import ./input { for_each_line }
import ./lists
import ./mender { Mender }
import ./messages { Invalid, Refusal, complain }
import ./options { CountsOptions, Options, TextOptions, print_help }
import ./ranking { Pair }
import ./report
import ./shortlist { Selection }
import ./tokens

fn read_text(options: TextOptions) -> Corpus {
  claim if succeeds {
    result.window == options.window and corpus.is_between_sentences(result.history)
  }

  var text = Corpus(options.window, skips_asides: options.skip_brackets)
  files: List<cli.File?> = if options.files.is_empty() {
    [none]
  } else {
    options.files.map(file => file.file())
  }

  for file in files {
    // No sentence runs on from one file into the next.
    invariant corpus.is_between_sentences(text.history)

    var mender = Mender()
    for_each_line(file, (line, _) => if options.lines {
      text.add_line(line)
      text.end_sentence()
    } else {
      mender.add_line(line, whole => text.add_line(whole))
    })

    mender.flush(whole => text.add_line(whole))
    text.end_sentence()
  }

  text
}

fn read_counts(options: CountsOptions) -> Gathered {
  var counts = Gathered(if options.cells { :cells } else { :totals })
  for_each_line(options.file?.file(), (line, line_number) => {
    counts.add_line(line, line_number) catch problem { fail Invalid { reason: problem.message() } }
  })

  counts
}

fn warn_of(mismatch: Mismatch, file: cli.File?) {
  messages.warn(
    messages.line_of(file, mismatch.line_number),
    "the total is {mismatch.total} here, but {mismatch.first_total} on the first line of counts",
  )
}

fn print_ranking(
  pairs: [Pair],
  word: Text?,
  take hidden: Set<Text>,
  written: Written?,
  options: Options,
) {
  claim before report.write(listed, _, _, _) { ranking.is_ranked(listed, options.measure) }

  selection = Selection { min_count: options.min_count, word, hidden, top: options.top }
  entries = shortlist.choose(pairs, selection, options.measure)
  forms = written.map(text => text.forms_of(entries))
  io.with_stdout(add => report.write(entries, forms, options.format, add))
}

spec fn share_one_total(pairs: [Pair]) -> Bool {
  every one in pairs, other in pairs { sum_of(one.cells) == sum_of(other.cells) }
}

spec fn sum_of(cells: Table) -> Int {
  cells.both + cells.first_only + cells.second_only + cells.neither
}

fn run(options: Options) {
  // Before counts are listed there's been one warning if their totals disagree, and otherwise none.
  claim before print_ranking(pairs, _, _, _, _) {
    if options.command is :counts(_) {
      Log.line.calls.size == if share_one_total(pairs) { 0 } else { 1 }
    }
  }

  // In text, no file is read unless any `--word` is one whole word.
  claim before io.reader_or_stdin(_) {
    if options.command is :text(_) {
      every typed in options.word { tokens.normalize_if_word(typed) is not none }
    }
  }

  match options.command {
    :text(text_options) => {
      chosen = options.word.map(typed => lists.word_of(typed, :option)) catch Invalid { reason } {
        fail Refusal { place: :option("--word"), reason }
      }

      headwords = lists.read_headwords(text_options.headwords)
      word = chosen.first().map(form => "{headwords.of(form)}")
      hidden =
        lists.read_hidden(options.hide, entry => "{headwords.of(lists.word_of(entry, :list))}")
      text = read_text(text_options)
      if text_options.headwords.is_empty() {
        print_ranking(text.pairs(), word, hidden, none, options)
      } else {
        written = Written { pairs: text.pairs(), headwords }
        print_ranking(text.grouped(headwords).pairs(), word, hidden, written, options)
      }
    }
    :counts(counts_options) => {
      hidden = lists.read_hidden(options.hide, entry => entry)
      counts = read_counts(counts_options)
      if counts.mismatch is some(mismatch) { warn_of(mismatch, counts_options.file?.file()) }
      print_ranking(counts.pairs(), options.word.first(), hidden, none, options)
    }
  }
}

fn main() -> u8 {
  options = cli.read<Options>("collocate", prints_help: false) catch e {
    if e.reason != :help { return cli.report(e) }
    print_help(e.help)
    return 0
  }

  run(options) catch failure {
    return match failure {
      Refusal(refusal) => complain(refusal.exit_code(), refusal.message())
      io.Error(e) => complain(2, "{e}")
    }
  }

  0
}
