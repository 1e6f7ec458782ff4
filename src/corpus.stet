// Reads text a line at a time, and builds a table for each pair of words that it has.
import ./contingency
import ./pairings { Pairings, Window, Word }
import ./ranking { Pair }
import ./tokens

pub type Corpus {
  window: Window,
  vocabulary: Map<Text, Word> = Map(),  // A word's number is its position here.
  sentence: List<Word> = [],            // The words since the last boundary.
  pairings: Pairings = Pairings(),
}

pub fn Corpus.new(window: Window) -> Corpus { Corpus { window } }

pub fn Corpus.add_line(edit self, line: Str) {
  tokens.scan(line, token => match token {
    :word(spelling) => @add_word(tokens.normalize(spelling))
    :boundary => @end_sentence()
  })
}

fn Corpus.add_word(edit self, word: Str) {
  next_number = Word(@vocabulary.size)
  @sentence.push(@vocabulary.get_or_insert(word, next_number))
}

// A sentence isn't counted until it ends, so call this at the end of each file too.
pub fn Corpus.end_sentence(edit self) {
  claim @sentence.is_empty()

  @pairings.add_sentence(@sentence, @window)
  @sentence.clear()
}

pub fn Corpus.pairs(self) -> List<Pair> {
  var words = List<Str>()
  for word, _ in @vocabulary { words.push(word) }

  totals = @pairings.totals(words.size)
  var pairs = List<Pair>()
  for (first, second), both in @pairings.counts {
    cells = contingency.from_totals(
      both,
      totals.as_first[first],
      totals.as_second[second],
      totals.all,
    ) else panic("the totals were added up from the counts")
    pairs.push(Pair { first: words[first], second: words[second], cells })
  }

  pairs
}
