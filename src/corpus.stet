// Reads text a line at a time, and builds a table for each pair of words that it has.
import ./asides
import ./contingency { Table }
import ./headwords { Headwords }
import ./pairings { Pairings, Window, Word, in_sentence }
import ./ranking { Pair }
import ./sentences { Scripts }
import ./spellings { normalize }
import ./tokens { Token }

part proofs/grouping, proofs/numbering, proofs/tables, proofs/windows

pub type Corpus {
  pub readonly window: Window,
  skips_asides: Bool,
  vocabulary: Map<Text, Word> = Map(),  // A word's number is its position here.
  sentence: List<Word> = [],            // The words since the last boundary.
  scripts: Scripts = [],                // The scripts of those words, and of any that were skipped.
  pairings: Pairings = Pairings(),

  // All the text so far, with its words in their normal form.
  pub readonly history: ProofOnly<List<Token>> = proof_only([]),
}
  claim every at, entry in @vocabulary.entry_list() { entry.value == at }
  claim numbers_words(@vocabulary, open_sentence(@history), @sentence)
  claim numbers_pairings(@vocabulary, pairings_in(@history, @window), @pairings.found)

pub fn Corpus.new(window: Window, skips_asides: Bool = false) -> Corpus {
  claim result.window == window and result.history.is_empty()

  Corpus { window, skips_asides }
}

pub fn Corpus.add_line(edit self, line: Str) {
  if @skips_asides { @add_around(line, asides.find(line)) } else { @add_around(line, []) }
}

// This is inline so that short lines cost no more when there's nothing to skip.
inline fn Corpus.add_around(edit self, line: Str, skipped: [asides.Aside]) {
  @scripts = tokens.scan(line, skipped, replace(edit @scripts, []), token => @add(token))
}

fn Corpus.add(edit self, token: Token) {
  claim @window == old @window
  claim @history
    == old @history
      + [if token is :word(spelling) { :word(normalize(spelling)) } else { :boundary }]

  match token {
    :word(spelling) => @add_word(normalize(spelling))
    :boundary => @end_sentence()
  }
}

fn Corpus.add_word(edit self, word: Str) {
  claim @window == old @window and @history == old @history + [:word(word)]

  next_number = Word(@vocabulary.size)
  @sentence.push(@vocabulary.get_or_insert(word, next_number))
  @history = proof_only(@history + [:word(word)])
}

// A sentence isn't counted until it ends, so call this at the end of each file too.
pub fn Corpus.end_sentence(edit self) {
  claim @window == old @window and @history == old @history + [:boundary]
  claim @sentence.is_empty()

  proof numbering_keeps_pairings(@vocabulary, open_sentence(@history), @sentence, @window)
  @pairings.add_sentence(@sentence, @window)
  @sentence.clear()
  @scripts.clear()
  @history = proof_only(@history + [:boundary])
}

// Returns the corpus that this would be if each word in the text were its headword.
pub fn Corpus.grouped(self, headwords: Headwords) -> Corpus {
  proved require is_between_sentences(@history)
  claim result.window == @window and result.history == with_headwords(@history, headwords)
  claim is_between_sentences(result.history)

  // No pairing is added, lost or doubled.
  claim pairings_in(result.history, @window)
    == pairings_in(@history, @window).map(((a, b)) => (headwords.of(a), headwords.of(b)))

  var vocabulary = Map<Text, Word>(), numbers = List<Word>()
  for form, _ in @vocabulary {
    invariant every at, entry in vocabulary.entry_list() { entry.value == at }
    invariant every at, number in numbers {
      vocabulary.get(headwords.of(@vocabulary.entry_list()[at].key)) == number
    }

    next_number = Word(vocabulary.size)
    numbers.push(vocabulary.get_or_insert(headwords.of(form), next_number))
  }

  proof grouping_keeps_pairings(@history, @window, headwords)
  Corpus {
    window: @window,
    skips_asides: @skips_asides,
    vocabulary,
    pairings: @pairings.renumbered(numbers),
    history: proof_only(with_headwords(@history, headwords)),
  }
}

spec fn with_headwords(text: [Token], headwords: Headwords) -> [Token] {
  text.map(token => if token is :word(form) { :word(headwords.of(form)) } else { :boundary })
}

pub fn Corpus.pairs(self) -> List<Pair> {
  proved require is_between_sentences(@history)

  // Each table sorts all the pairings in the text into its four cells.
  claim every pair in result { sorts_pairings(pair, pairings_in(@history, @window)) }

  // Two words are listed if they meet in a window that has no boundary in it, and only then.
  claim every first: Str, second: Str {
    meet(@history, @window, first, second)
      == any pair in result { pair.first == first and pair.second == second }
  } by {
    pairings_are_meetings(@history, @window, first, second)
  }

  // No pair is listed twice.
  claim every later in 0..result.size, earlier in 0..later {
    result[earlier].first != result[later].first or result[earlier].second != result[later].second
  }

  var words = List<Str>()
  for word, _ in @vocabulary { words.push(word) }
  proof keys_are_inverse(words, @vocabulary)

  totals = @pairings.totals(words.size)
  var pairs = List<Pair>()
  for (first, second), both in @pairings.counts {
    invariant pairs.size + _rest.size() == @pairings.counts.size
    invariant follow_counts(self, pairs)
    invariant have_right_tables(self, pairs)

    cells = contingency.from_totals(
      both,
      totals.as_first[first],
      totals.as_second[second],
      totals.all,
    ) else panic("the totals were added up from the counts")
    pair = Pair { first: words[first], second: words[second], cells }
    proof totals_sort_pairings(self, pair, first, second)
    pairs.push(pair)
  }

  proof no_pairing_is_missed(self, pairs)
  pairs
}

pub spec fn is_between_sentences(text: [Token]) -> Bool { text.last() is none | some(:boundary) }

// This is the spec's rule as it's worded, by the words' positions in the whole text.
spec fn meet(text: [Token], window: Window, first: Str, second: Str) -> Bool {
  any end in 0..text.size, start in 0..end {
    text[start] == :word(first)
      and text[end] == :word(second)
      and is_in_reach(text, window, start, end)
  }
}

spec fn is_in_reach(text: [Token], window: Window, start: Int, end: Int) -> Bool {
  end - start <= window and every at in start..end { text.get(at) is some(:word(_)) }
}

spec fn sorts_pairings(pair: Pair, all: [(Str, Str)]) -> Bool {
  pair.cells.both == all.count(((a, b)) => a == pair.first and b == pair.second)
    and pair.cells.first_only == all.count(((a, b)) => a == pair.first and b != pair.second)
    and pair.cells.second_only == all.count(((a, b)) => a != pair.first and b == pair.second)
    and pair.cells.neither == all.count(((a, b)) => a != pair.first and b != pair.second)
}

// Lists the pairings in each sentence that has ended.
pub spec fn pairings_in(text: [Token], window: Window) -> [(Str, Str)] {
  last = text.last() else return []
  before = text[..text.size - 1]
  pairings_in(before, window)
    + if last is :boundary { in_sentence(open_sentence(before), window) } else { [] }
}

// The words after the last boundary.
spec fn open_sentence(text: [Token]) -> [Str] {
  some(:word(word)) = text.last() else return []
  open_sentence(text[..text.size - 1]) + [word]
}
