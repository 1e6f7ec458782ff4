// `collocate text` counts the pairs in some text, and ranks them.
import cli
import io
import ./corpus { Corpus, is_between_sentences }
import ./forms { Written }
import ./input { for_each_line }
import ./lists { word_of }
import ./mender { Mender }
import ./messages { Invalid, Refusal }
import ./options { Options, TextOptions }
import ./output { print_ranking }
import ./words { normalize_if_word }

pub fn run(options: Options, text_options: TextOptions) {
  // No file is read unless any `--word` is one whole word.
  claim before io.reader_or_stdin(_) {
    every typed in options.word { normalize_if_word(typed) is not none }
  }

  chosen = options.word.map(typed => word_of(typed, :option)) catch Invalid { reason } {
    fail Refusal { place: :option("--word"), reason }
  }

  headwords = lists.read_headwords(text_options.headwords)
  word = chosen.first().map(form => "{headwords.of(form)}")
  hidden = lists.read_hidden(options.hide, entry => "{headwords.of(word_of(entry, :list))}")
  corpus = read_corpus(text_options)

  // With `--headwords` the grouped pairs are ranked, and the written ones are shown as their forms.
  grouped = if text_options.headwords.is_empty() { none } else { some(corpus.grouped(headwords)) }
  written = if grouped is none { none } else { some(Written { pairs: corpus.pairs(), headwords }) }
  print_ranking((grouped else corpus).pairs(), word, hidden, written, options)
}

fn read_corpus(options: TextOptions) -> Corpus {
  claim if succeeds {
    result.window == options.window and is_between_sentences(result.history)
  }

  var corpus = Corpus(options.window, skips_asides: options.skip_brackets)
  files: List<cli.File?> = if options.files.is_empty() {
    [none]
  } else {
    options.files.map(file => file.file())
  }

  for file in files {
    // No sentence runs on from one file into the next.
    invariant is_between_sentences(corpus.history)

    var mender = Mender()
    for_each_line(file, (line, _) => if options.lines {
      corpus.add_line(line)
      corpus.end_sentence()
    } else {
      mender.add_line(line, whole => corpus.add_line(whole))
    })

    mender.flush(whole => corpus.add_line(whole))
    corpus.end_sentence()
  }

  corpus
}
