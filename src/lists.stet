// Reads the lists of headwords and of hidden words. `--word` is checked as their entries are.
import cli
import ./headwords { Headwords }
import ./input { for_each_line }
import ./messages { Invalid }
import ./words { normalize_if_word }

const separators = ascii_set(" \t")

pub fn read_headwords(list: [cli.File]) -> Headwords {
  var headwords = Headwords()
  for_each_line_of_list(list, line => {
    entries = line.split_in(separators).filter(entry => not entry.is_empty())
    words = entries.map(entry => word_of(entry, :list))
    headwords.add(words[0], words[1..])
  })

  headwords
}

pub fn read_hidden(list: [cli.File], counted_as: fn(Str) -> Text fails Invalid) -> Set<Text> {
  var hidden = Set<Text>()
  for_each_line_of_list(list, entry => hidden.add(counted_as(entry)))
  hidden
}

// Passes on the lines that aren't blank, from each of the list's files in turn.
fn for_each_line_of_list(list: [cli.File], handle: fn(Str) fails Invalid) {
  for file in list {
    for_each_line(file, (line, _) => if not line.is_blank() { handle(line.trim()) })
  }
}

// Where an entry was typed. A list's lines are trimmed, so its message doesn't mention spaces.
pub table Origin | forbidden: Str {
  list           | "punctuation"
  option         | "punctuation or space"
}

// An entry that isn't one word could never match anything in a text.
pub fn word_of(entry: Str, origin: Origin) -> Text {
  normalize_if_word(entry)
    else fail Invalid { reason: "\"{entry}\" isn't one word with no {origin.forbidden} around it" }
}
