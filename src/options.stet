// The command line. The comments on its fields and cases are also its help.
import cli
import ./contingency { Count }
import ./pairings { Window }
import ./ranking { Measure }
import ./report { Format }
import ./shortlist { Top }

// Ranks pairs of words by how much more often they appear together than chance predicts.
pub data Options {
  measure: Measure = :likelihood,  // the score to rank by
  top: Top?,                       // show only the first N pairs
  min_count: Count = 0,            // show only pairs that appear together at least N times
  word: AtMostOne,                 // show only pairs that have this word
  hide: List<cli.File>,            // hide pairs that have a word in this file, one per line
  format: Format = :table,         // aligned columns, or tab-separated values
  command: Command,
}

pub type Command =
  // count the pairs in UTF-8 text, and score them
  | text(TextOptions)
  // score lines of FIRST SECOND BOTH FIRST_TOTAL SECOND_TOTAL TOTAL
  | counts(CountsOptions)

pub data TextOptions {
  files: List<cli.FileOrDash>,  // standard input if there are none
  window: Window = 1,           // pair each word with the next N in its sentence
  lines: Bool,                  // end a sentence at the end of every line too
  skip_brackets: Bool,          // skip asides in square brackets, such as "[sic]"
  headwords: List<cli.File>,    // group forms by lines such as "rain rains rained"
}

pub data CountsOptions {
  file: cli.FileOrDash?,  // standard input if there's none
  cells: Bool,            // read lines of FIRST SECOND BOTH FIRST_ONLY SECOND_ONLY NEITHER
}

Options is cli.Cli {
  measure as "--by",
  top as "-n --top",
  word as "--word WORD",
  hide as "--hide FILE",
  format as "--format",
  command as "COMMAND"
}

TextOptions is cli.Cli {
  files as "FILE", window as "-w --window", headwords as "--headwords FILE"
}

CountsOptions is cli.Cli { file as "FILE" }

// `--word` is a List so that a second one can be refused, where cli would just keep the last. But
// cli's help says that every List can be repeated, so `print_help` takes that off its line.
type AtMostOne = List<Text> where it.size <= 1, "can only be given once"

pub fn print_help(help: [LogLine]) {
  for written in help {
    line = written.unquoted()
    Console.print(
      if line.starts_with("  --word ") { line.trim_suffix(" (can be repeated)") } else { line }
    )
  }
}
