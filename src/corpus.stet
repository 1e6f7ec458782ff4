// Reads text a line at a time, and builds a table for each pair of words that it has.
import ./contingency
import ./pairings { Pairings, Window, Word }
import ./ranking { Pair }
import ./tokens

pub type Corpus {
  window: Window,
  vocabulary: Map<Text, Word> = Map(),  // A word's number is its position here.
  sentence: List<Word> = [],            // The words since the last boundary.
  pairings: Pairings = Pairings(),
}

pub fn Corpus.new(window: Window) -> Corpus { Corpus { window } }

pub fn Corpus.add_line(edit self, line: Str) {
  tokens.scan(line, token => match token {
    :word(spelling) => @add_word(tokens.normalize(spelling))
    :boundary => @end_sentence()
  })
}

fn Corpus.add_word(edit self, word: Str) {
  next_number = Word(@vocabulary.size)
  @sentence.push(@vocabulary.get_or_insert(word, next_number))
}

// A sentence isn't counted until it ends, so call this at the end of each file too.
pub fn Corpus.end_sentence(edit self) {
  claim @sentence.is_empty()

  @pairings.add_sentence(@sentence, @window)
  @sentence.clear()
}

// The totals count pairings and not words, since a word near the edge of its sentence is in fewer
// pairings than one in the middle.
pub fn Corpus.pairs(self) -> List<Pair> {
  var words = List<Str>()
  for word, _ in @vocabulary { words.push(word) }

  var as_first = List.filled(words.size, 0), as_second = List.filled(words.size, 0), total = 0
  for (first, second), both in @pairings.counts {
    as_first[first] += both
    as_second[second] += both
    total += both
  }

  var pairs = List<Pair>()
  for (first, second), both in @pairings.counts {
    cells = contingency.from_totals(both, as_first[first], as_second[second], total)
      else panic("the totals were added up from the counts")
    pairs.push(Pair { first: words[first], second: words[second], cells })
  }

  pairs
}
