# collocate

Finds collocations, such as "heavy rain". It ranks pairs of words by log-likelihood (G²) and by
Fisher's exact test, from text or from counts that were gathered elsewhere.

Build it with `stet build -o tmp/collocate`, and put that file on your PATH. `collocate text --help`
lists the options.

## From text

    $ echo 'Heavy rain fell. We had heavy rain and strong wind. Strong wind, heavy rain!' | collocate text --top 2
    rank  first   second  log_likelihood    fisher_p  relation  both  first_only  second_only  neither
       1  heavy   rain           12.8910  0.00606061  attract      3           0            0        8
       2  strong  wind           10.4311   0.0181818  attract      2           0            0        9

`collocate text --window 3 FILE...` pairs each word with the three that follow it in its sentence.
The default is 1. Order matters, so "rain heavy" is another pair. The last four columns are the
pair's table: the pairings that have both words in their places, only the first, only the second,
or neither. Wider windows overlap, so read their probabilities as a ranking and not as a strict test.

A sentence ends at `.`, `!`, `?`, `…` or their like in other scripts, at a blank line, at a
dividing line such as `=====` or `* * *`, and at the end of a file. Add `--lines` if each line stands
alone, as headlines do. Case is ignored. Text has to be UTF-8, and languages such as Chinese need
spaces put between their words first.

Initials are one word, as in "U.S.A." and "e.g.", and their last stop ends the sentence. They may
start after any hyphen inside a word, as in "non-U.S.", or after an apostrophe that has just the
word's first letter before it, as in "l'O.N.U.". Those are listed as "non-u.s" and "l'o.n.u". After
any other apostrophe the first stop ends the sentence, so "isn't.U.S." is two sentences, and
"dell'O.N.U." is cut into "dell'o" and "n.u". Initials with no last stop are cut too, so a text's
"U.S.A" gives "u.s" and "a".

A word that's broken by a hyphen at the end of a line is counted whole, but not with `--lines` or
across files. The hyphen is always dropped, so "well-" and then "known" count as "wellknown", apart
from "well-known".

## Skipping asides

`collocate text --skip-brackets` leaves out the words from a "[" to its matching "]", so the words on
either side become neighbours. An aside still separates words, as in "rain[12]fell", and a sentence
reads on past a line that has only "[laughs]". Other kinds of bracket are read as usual, and the
option doesn't apply to the lists of headwords and hidden words.

    $ echo 'Heavy [sic] rain fell.[12] Heavy rain [citation needed] came.' | collocate text --skip-brackets --top 1
    rank  first  second  log_likelihood  fisher_p  relation  both  first_only  second_only  neither
       1  heavy  rain           5.54518  0.166667  attract      2           0            0        2

Sentences end just where they do without the option, even inside an aside. That loses some pairings:
"heavy [...] rain" and "heavy [see p. 3] rain" give no pair, and nor does "rain [βροχή]; wind", where
the ";" ends a Greek question. "heavy [3.14] rain" still gives one.

Each "]" matches the nearest "[" before it that's still open, so "[see [3] below]" is skipped whole.

Both brackets have to be on the same line. One with no match there is ordinary punctuation, so a stray
bracket can't swallow a chapter, but an aside that's wrapped onto a second line is counted as text.
The exception is a wrap inside a broken word, as in "[cita-" and then "tion needed]", since mending
the word makes those two lines one.

## Grouping forms under headwords

`collocate text --headwords FILE` counts every form as its headword, in all four cells of every
table. Each line is a headword and then its forms, if any, split by spaces or tabs. A headword may
have several lines, repeats are harmless, and unlisted words count as themselves.

    $ printf 'heavy heavier\nrain rains rained\nspirit spirits\n' > heads.txt
    $ echo 'Heavy rain. Heavier rains. Heavy rain. High spirits.' | collocate text --headwords heads.txt
    rank  first  second  log_likelihood  fisher_p  relation  both  first_only  second_only  neither  forms
       1  heavy  rain           4.49868  0.250000  attract      3           0            0        1  heavy rain 2, heavier rains 1
       2  high   spirit         4.49868  0.250000  attract      1           0            0        3  high spirits 1

The `forms` column shows how the pair was really written, commonest first. The table has the first
three, and then ", +2" if two more were left out. `--format tsv` has them all. `--word` may be any
form, and selects its headword. `counts` has no `--headwords`, since its lines can't give the merged
totals.

Nothing is guessed, so some forms aren't grouped. A headword always counts as itself, even if it's
also another's form. So does a form that's given under two different headwords, such as "leaves"
under "leaf" and "leave". The order of the lines never matters.

## From counts

Each line is `FIRST SECOND BOTH FIRST_TOTAL SECOND_TOTAL TOTAL`, split by spaces or tabs. With
`--cells`, the last three are `FIRST_ONLY SECOND_ONLY NEITHER` instead. The total may be up to 2^63 - 1.

    $ printf 'the of 0 600000000 300000000 10000000000\nheavy rain 30000 1000000 2000000 10000000000\n' | collocate counts
    rank  first  second  log_likelihood        fisher_p  relation   both  first_only  second_only     neither
       1  heavy  rain            242382  7.31530e-52636  attract   30000      970000      1970000  9997030000
       -  the    of          -3.77118e7         1.00000  avoid         0   600000000    300000000  9100000000

If the lines' totals aren't all equal, as when a file was cut off, one warning on standard error names
the first line that differs from the first line of counts, and gives both totals. Every line is
compared, even one that isn't listed. The list and the exit code don't change, so collections can
still be mixed.

## Hiding common words

With either command, `--hide FILE` leaves out each pair that has one of the file's words, before ranks
are given and `--top` is applied. The file has one word on each line. Hidden words are still counted
and keep their place in the window, and hidden lines of counts are still checked, so no score changes.
With `--headwords`, hiding any form hides its headword. The word that `--word` selects is never
hidden, so one list serves for every entry.

Both lists are UTF-8, and may have blank lines. An entry is matched as `--word` is: in `counts`
exactly, and in `text` whatever its case or ligatures. In `text` it has to be one whole word with no
punctuation around it, so "don't" and "u.s.a" are fine, but a line with "rains," or "->" is refused.

`--hide` and `--headwords` may each be given several times. An option's files are read in the order
given, and count as if all their lines were in one file. So a form that's under different headwords
in two files counts as itself.

## Reading the list

- `fisher_p` is the probability of at least that many joint appearances, given the table's totals.
- Only words that meet more often than chance predicts get a rank. The rest come after them, and
  those that avoid each other have a minus sign on their log-likelihood.
- `--by fisher` ranks by that probability. `--word rain`, `--min-count 5` and `--top 20` choose
  rows without changing any score, and `--format tsv` is for other programs.
- In `text`, `--word` has to be one whole word with nothing visible and no space around it. So
  `--word U.S` is fine, but `U.S.`, `'rain '`, `'heavy rain'` and `''` are wrong options. `counts`
  takes any `--word`.
- Giving `--word` twice is a wrong option. Apart from the two lists, any other option that's given
  twice keeps its last value.

It exits with 1 for a bad line, which it names, and with 2 for a wrong option, an unreadable file or
output that can't be written. Twenty million words with 9.5 million different pairs take about 35
seconds and 2 GB, or 8 seconds and 1 GB with `--min-count 5`. `--headwords` adds about 5 seconds,
and doubles the memory.

## What's proved, and what's tested

The proofs cover counting, grouping and ranking. They start from the words, sentence boundaries and
fields that were found in the input, and finding those is only tested. So is the arithmetic of the
two scores. The proofs don't rule out a crash, as when memory runs out.

Proved:
- Two words are a pair just when the second follows the first within the window, with no boundary
  between them. A boundary is put at the end of each file.
- Each pair's table counts every pairing in the text once, in the right cell.
- Within a line, every stretch from a "[" to its matching "]" is found as an aside, or as part of a
  larger one, and nothing else is. So a line with no square brackets has no asides.
- With `--headwords`, a word counts as another just when it's given under that one alone, and isn't
  a headword itself. The order of the entries doesn't matter.
- Grouping puts each word's headword in its place, and never adds, loses or doubles a pairing. A
  pair's forms are just the written pairs that count as it, and they add up to its `both`. Its four
  cells add up to the same total as without grouping.
- A line of counts is accepted just when some table has those counts and the pair is new. The pair
  then gets that table.
- Before counts are listed, one warning is sent to standard error if their totals aren't all equal,
  and none if they are.
- Whether words attract or avoid each other is decided exactly. Only those that attract get a rank,
  and only those that avoid each other get a minus sign.
- Pairs that attract come first, then independent ones, and then avoiding ones. Those that attract
  are in order of the chosen score, as computed to six digits from their own tables, however small
  that score is.
- The ranking has just the pairs that `--word`, `--min-count` and `--hide` allow, once each and with
  their tables unchanged. The word that `--word` selects is never hidden.
- With `--top N` it has N of those pairs, or all if there are fewer. No pair that attracts is left
  out for a weaker one.
- `text` reads no file unless its `--word`, if it has one, passes the check for a whole word. Which
  values pass, and that those are then taken, is only tested.
- However long a word is, it can't widen a column of the table past a fixed limit. The proof doesn't
  say what that limit is.

Only tested:
- That both scores are right to six digits. They're compared with exact fractions on small tables,
  and with a 120-digit reference on about 4,000 more, with zero cells and totals up to 2^63 - 1.
  About 1,200 of those are too large to add up term by term, so there the reference uses a close
  approximation, which it checks against its own sums on smaller tables.
- Finding the words and the sentence boundaries, `--lines`, and which spellings are the same word.
  A boundary that isn't found isn't respected.
- Mending broken words, and that it never carries words into another sentence or file.
- That `--skip-brackets` leaves out the words of the asides that were found, and changes nothing
  else, such as where a sentence ends.
- Where a line ends, and so that a stray bracket can't swallow the lines after it. Lines that a
  broken word joins count as one, so an aside can run across those.
- Splitting a line of counts into fields, and stopping at a line that isn't accepted.
- Reading the two lists, which entries are refused, and that `--word` and `--hide` go by headwords.
- That `--word` and both lists accept every word that `text` lists.
- That splitting a list among several files changes nothing, and what other repeated options do.
- Putting a pair's forms in order, and how many of them are shown.
- What the warning about totals says, including which line it names.
- Breaking ties, and the order among the independent pairs and among the avoiding ones. So it's
  only tested that hiding a word leaves those in the same order.
- Reading the files, passing the options, words and pairs from one step to the next, and printing.
