// The helpers that the tests in end_to_end/ share. They're here because only this file sees `main`.
import server/scenarios { CommandResult, run_command }

// Runs a scene on a simulated machine that has the real program.
pub fn with_tool(scene: fn()) { scenarios.run(main, autostart: false, scene) }

// Runs a command that has to succeed, and returns the rank and the words of each row.
pub fn ranked(arguments: Str, input: Str = "", stderr: Str = "") -> List<Text> {
  outcome = run_command("{arguments} --format tsv", input: input)
  expect (outcome.exit_code, outcome.stderr) == (0, stderr)
  outcome.stdout.lines()[1..].map(row => row.split('\t').list()[..3].join(" "))
}

pub const header = "rank\tfirst\tsecond\tlog_likelihood\tfisher_p\trelation\t"
  + "both\tfirst_only\tsecond_only\tneither\n"

pub const forms_header = header.replace("\n", "\tforms\n")

// What standard error gets when the totals of counts disagree.
pub fn warning(source: Str, line_number: Int, total: Int, first_total: Int) -> Text {
  "collocate: {source}, line {line_number}: warning: "
    + "the total is {total} here, but {first_total} on the first line of counts\n"
}

// How a run ends when an entry in a list isn't one word.
pub fn refusal(list: Str, line_number: Int, entry: Str) -> CommandResult {
  CommandResult {
    exit_code: 1,
    stderr: "collocate: {list}, line {line_number}: "
      + "\"{entry}\" isn't one word with no punctuation around it\n",
  }
}

// Generated text is made of these: letters, and the marks that may join or part words and
// sentences.
pub table Glyph | text: Str | is_letter: Bool = true {
  small         | "a"
  capital       | "I"
  accented      | "e\u{323}\u{301}"
  greek         | "Σ"
  hindi         | "हि"
  digit         | "1"       | false
  space         | " "       | false
  stop          | "."       | false
  semicolon     | ";"       | false
  hyphen        | "-"       | false
  quote         | "'"       | false
  wrap          | "\n,"     | false
  opening       | "["       | false
  closing       | "]"       | false
}

pub type FewGlyphs = List<Glyph> where it.size <= 5
