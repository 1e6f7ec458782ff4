// The command line, and the reading and writing that it asks for.
import cli
import io
import system
import unicode
import ./contingency { Table }
import ./corpus { Corpus }
import ./forms { Written }
import ./gathered { Gathered, Mismatch }
import ./headwords { Headwords }
import ./mender { Mender }
import ./options { CountsOptions, Options, TextOptions, print_help }
import ./ranking { Pair }
import ./report
import ./shortlist { Selection }
import ./tokens

type BadWord { typed: Text }
type BadLine { reason: Text }
type BadInput { place: Text, reason: Text }

fn place_in(file: cli.File?, line_number: Int) -> Text {
  "{file?.text() else "standard input"}, line {line_number}"
}

// Reads standard input if there's no file. Adds the place to any BadLine that `handle` fails with.
fn for_each_line(file: cli.File?, handle: fn(Str, Int) fails BadLine) {
  var line_number = 0
  io.reader_or_stdin(file?.path()).each_line(bytes => {
    line_number += 1
    line = bytes.utf8() else fail BadLine { reason: "this line isn't UTF-8" }

    // Files that were joined leave their byte-order marks at the start of later lines.
    (_, unmarked) = unicode.split_prefix_where(line, c => c == '\u{feff}')
    handle(unmarked, line_number)
  }) catch BadLine { reason } {
    fail BadInput { place: place_in(file, line_number), reason }
  }
}

// Passes on the lines that aren't blank, from each of the list's files in turn.
fn for_each_line_of_list(list: [cli.File], handle: fn(Str) fails BadLine) {
  for file in list {
    for_each_line(file, (line, _) => if not line.is_blank() { handle(line.trim()) })
  }
}

// An entry that isn't one word could never match anything in a text.
fn word_of(entry: Str) -> Text {
  tokens.normalize_if_word(entry)
    else fail BadLine { reason: "\"{entry}\" isn't one word with no punctuation around it" }
}

const separators = ascii_set(" \t")

fn read_headwords(list: [cli.File]) -> Headwords {
  var headwords = Headwords()
  for_each_line_of_list(list, line => {
    words = line.split_in(separators).filter(entry => not entry.is_empty()).map(word_of)
    headwords.add(words[0], words[1..])
  })

  headwords
}

fn read_hidden(list: [cli.File], counted_as: fn(Str) -> Text fails BadLine) -> Set<Text> {
  var hidden = Set<Text>()
  for_each_line_of_list(list, entry => hidden.add(counted_as(entry)))
  hidden
}

fn read_text(options: TextOptions) -> Corpus {
  claim if succeeds {
    result.window == options.window and corpus.is_between_sentences(result.history)
  }

  var text = Corpus(options.window, skips_asides: options.skip_brackets)
  files: List<cli.File?> = if options.files.is_empty() {
    [none]
  } else {
    options.files.map(file => file.file())
  }

  for file in files {
    // No sentence runs on from one file into the next.
    invariant corpus.is_between_sentences(text.history)

    var mender = Mender()
    for_each_line(file, (line, _) => if options.lines {
      text.add_line(line)
      text.end_sentence()
    } else {
      mender.add_line(line, whole => text.add_line(whole))
    })

    mender.flush(whole => text.add_line(whole))
    text.end_sentence()
  }

  text
}

fn read_counts(options: CountsOptions) -> Gathered {
  var counts = Gathered(if options.cells { :cells } else { :totals })
  for_each_line(options.file?.file(), (line, line_number) => {
    counts.add_line(line, line_number) catch problem { fail BadLine { reason: problem.message() } }
  })

  counts
}

fn warn_of(mismatch: Mismatch, file: cli.File?) {
  message = "{place_in(file, mismatch.line_number)}: warning: "
    + "the total is {mismatch.total} here, but {mismatch.first_total} on the first line of counts"
  Log.line("collocate: {system.unquoted_line(message)}")
}

fn print_ranking(
  pairs: [Pair],
  word: Text?,
  take hidden: Set<Text>,
  written: Written?,
  options: Options,
) {
  claim before report.write(listed, _, _, _) { ranking.is_ranked(listed, options.measure) }

  selection = Selection { min_count: options.min_count, word, hidden, top: options.top }
  entries = shortlist.choose(pairs, selection, options.measure)
  forms = written.map(text => text.forms_of(entries))
  io.with_stdout(add => report.write(entries, forms, options.format, add))
}

spec fn share_one_total(pairs: [Pair]) -> Bool {
  every one in pairs, other in pairs { sum_of(one.cells) == sum_of(other.cells) }
}

spec fn sum_of(cells: Table) -> Int {
  cells.both + cells.first_only + cells.second_only + cells.neither
}

fn run(options: Options) {
  // Before counts are listed there's been one warning if their totals disagree, and otherwise none.
  claim before print_ranking(pairs, _, _, _, _) {
    if options.command is :counts(_) {
      Log.line.calls.size == if share_one_total(pairs) { 0 } else { 1 }
    }
  }

  // In text, no file is read unless any `--word` is one whole word.
  claim before io.reader_or_stdin(_) {
    if options.command is :text(_) {
      every typed in options.word { tokens.normalize_if_word(typed) is not none }
    }
  }

  match options.command {
    :text(text_options) => {
      chosen =
        options.word.map(typed => tokens.normalize_if_word(typed) else fail BadWord { typed })
      headwords = read_headwords(text_options.headwords)
      word = chosen.first().map(form => "{headwords.of(form)}")
      hidden = read_hidden(options.hide, entry => "{headwords.of(word_of(entry))}")
      text = read_text(text_options)
      if text_options.headwords.is_empty() {
        print_ranking(text.pairs(), word, hidden, none, options)
      } else {
        written = Written { pairs: text.pairs(), headwords }
        print_ranking(text.grouped(headwords).pairs(), word, hidden, written, options)
      }
    }
    :counts(counts_options) => {
      hidden = read_hidden(options.hide, entry => entry)
      counts = read_counts(counts_options)
      if counts.mismatch is some(mismatch) { warn_of(mismatch, counts_options.file?.file()) }
      print_ranking(counts.pairs(), options.word.first(), hidden, none, options)
    }
  }
}

fn complain(exit_code: u8, message: Str) -> u8 {
  io.report(exit_code, "collocate: {system.unquoted_line(message)}")
}

fn main() -> u8 {
  options = cli.read<Options>("collocate", prints_help: false) catch e {
    if e.reason != :help { return cli.report(e) }
    print_help(e.help)
    return 0
  }

  run(options) catch failure {
    return match failure {
      BadWord(bad) =>
        complain(2, "--word: \"{bad.typed}\" isn't one word with no punctuation or space around it")
      BadInput(bad) => complain(1, "{bad.place}: {bad.reason}")
      io.Error(e) => complain(2, "{e}")
    }
  }

  0
}
