# collocate

`collocate` helps dictionary editors find collocations, which are words such as "heavy" and "rain"
that appear together more often than chance predicts. It counts the pairs of words in a text, or takes
counts that were gathered elsewhere. It then ranks the pairs by log-likelihood (G²) or by Fisher's
exact test.

## Ranking the pairs in a text

Build the program in this folder, and put it on your PATH:

    stet build -o tmp/collocate
    export PATH="$PWD/tmp:$PATH"

Then give it some text, on standard input or in files, as in `collocate text FILE...`.

    $ echo 'Heavy rain fell. We had heavy rain and strong wind. Strong wind, heavy rain!' | collocate text --top 2
    rank  first   second  log_likelihood    fisher_p  relation  both  first_only  second_only  neither
       1  heavy   rain           12.8910  0.00606061  attract      3           0            0        8
       2  strong  wind           10.4311   0.0181818  attract      2           0            0        9

Each word is paired with the next one in its sentence, or with the next three if you add `--window 3`.
Each such meeting is one *pairing*. Case is ignored, but order matters, so "rain heavy" is another pair.

## Reading the list

- `log_likelihood` says how far the counts are from what chance predicts. Higher is stronger.
- `fisher_p` is the probability of at least that many joint appearances, given the table's totals.
  Lower is stronger. Wider windows overlap, so read their probabilities as a ranking and not as a
  strict test.
- `relation` says whether the words meet more often than chance predicts (`attract`), just as often
  (`neutral`) or less often (`avoid`). Only those that attract get a rank. The rest come after them,
  and those that avoid each other have a minus sign on their log-likelihood.
- The last four columns are the cells of the pair's table. They count the pairings that have both
  words in their places, only the first, only the second, or neither.

The list is ranked by log-likelihood unless you add `--by fisher`. `--word rain`, `--min-count 5` and
`--top 20` choose rows without changing any score, and `--format tsv` is for other programs.
`collocate text --help` lists all the options.

In `text`, `--word` has to be one whole word with nothing visible and no space around it. So
`--word U.S` is fine, but `U.S.`, `'rain '`, `'heavy rain'` and `''` are wrong options. `counts` takes
any `--word`. Giving `--word` twice is a wrong option too. Apart from `--hide` and `--headwords`, any
other option that's given twice keeps its last value.

The program exits with 1 for a bad line, which it names, and with 2 for a wrong option, an unreadable
file or output that can't be written.

Allow a little over a minute and about 2 GB for twenty million words with ten million different pairs.
Most runs have taken from 48 to 71 seconds. With `--min-count 5`, allow about 10 seconds and 1 GB.
`--headwords` adds about 5 seconds, and can double the memory.

## Scoring counts that were gathered elsewhere

`collocate counts` reads lines of `FIRST SECOND BOTH FIRST_TOTAL SECOND_TOTAL TOTAL`, split by spaces
or tabs. The total may be up to 2^63 - 1.

    $ printf 'the of 0 600000000 300000000 10000000000\nheavy rain 30000 1000000 2000000 10000000000\n' | collocate counts
    rank  first  second  log_likelihood        fisher_p  relation   both  first_only  second_only     neither
       1  heavy  rain            242382  7.31530e-52636  attract   30000      970000      1970000  9997030000
       -  the    of          -3.77118e7         1.00000  avoid         0   600000000    300000000  9100000000

With `--cells`, the last three numbers are `FIRST_ONLY SECOND_ONLY NEITHER` instead. The program can't
tell the two layouts apart, so cells that are given without `--cells`, or totals with it, may be scored
as another table with no warning.

If the lines' totals aren't all equal, as when a file was cut off, one warning goes to standard error
before the list. It names the first line that differs from the first line of counts, and gives both
totals. Every line is compared, even one that isn't listed. The list and the exit code don't change,
so collections can still be mixed.

## Grouping forms under headwords

`collocate text --headwords FILE` counts every form as its headword, in all four cells of every
table. Each line is a headword and then its forms, if any, split by spaces or tabs. A headword may
have several lines, repeats are harmless, and unlisted words count as themselves.

A headword is one word, and comes first on its line, and nothing warns you otherwise. "ice cream"
makes "cream" a form of "ice", even with a tab after it, and the lines "rains rain" and "rained rain"
group nothing.

    $ printf 'heavy heavier\nrain rains rained\nspirit spirits\n' > heads.txt
    $ echo 'Heavy rain. Heavier rains. Heavy rain. High spirits.' | collocate text --headwords heads.txt
    rank  first  second  log_likelihood  fisher_p  relation  both  first_only  second_only  neither  forms
       1  heavy  rain           4.49868  0.250000  attract      3           0            0        1  heavy rain 2, heavier rains 1
       2  high   spirit         4.49868  0.250000  attract      1           0            0        3  high spirits 1

The `forms` column shows how the pair was really written, commonest first. The table has the first
three, and then ", +2" if two more were left out. `--format tsv` has them all. `--word` may be any
form, and selects its headword. `counts` has no `--headwords`, since its lines can't give the merged
totals.

Nothing is guessed, so some forms aren't grouped. A headword always counts as itself, even if it's
also another's form. So does a form that's given under two different headwords, such as "leaves"
under "leaf" and "leave". The order of the lines never matters.

## Hiding common words

With either command, `--hide FILE` leaves out each pair that has one of the file's words, before ranks
are given and `--top` is applied. The file has one word on each line. Hidden words are still counted
and keep their place in the window, and hidden lines of counts are still checked, so no score changes.
With `--headwords`, hiding any form hides its headword. The word that `--word` selects is never
hidden, so one list serves for every entry.

Both lists are UTF-8, and may have blank lines. An entry is matched as `--word` is: in `counts`
exactly, and in `text` whatever its case or ligatures. In `text` it has to be one whole word with no
punctuation around it, so "don't" and "u.s.a" are fine, but a line with "rains," or "->" is refused.
In `counts` the whole line is the entry, so a list with a second column, such as a frequency, hides
nothing and gives no warning. The same goes for a list whose lines end with a lone carriage return,
or that's in UTF-16 with no byte-order mark.

`--hide` and `--headwords` may each be given several times. An option's files are read in the order
given, and count as if all their lines were in one file. So a form that's under different headwords
in two files counts as itself.

## Skipping asides

`collocate text --skip-brackets` leaves out the words from a "[" to its matching "]", so the words on
either side become neighbours. An aside still separates words, as in "rain[12]fell", and a sentence
reads on past a line that has only "[laughs]". Other kinds of bracket are read as usual, and the
option doesn't apply to the lists of headwords and hidden words.

    $ echo 'Heavy [sic] rain fell.[12] Heavy rain [citation needed] came.' | collocate text --skip-brackets --top 1
    rank  first  second  log_likelihood  fisher_p  relation  both  first_only  second_only  neither
       1  heavy  rain           5.54518  0.166667  attract      2           0            0        2

Sentences end just where they do without the option, even inside an aside. That loses some pairings:
"heavy [...] rain" and "heavy [see p. 3] rain" give no pair, and nor does "rain [βροχή]; wind", where
the ";" ends a Greek question. "heavy [3.14] rain" still gives one. A line with only "[♪♪]" is still a
dividing line, and "===== [edit]" still isn't.

Brackets inside a word leave a different word, so "[T]he" gives "he", and "hea[Pg 12]vy" gives "hea"
and "vy".

Each "]" matches the nearest "[" before it that's still open, so "[see [3] below]" is skipped whole.

Both brackets have to be on the same line. One with no match there is ordinary punctuation, so a stray
bracket can't swallow a chapter, but an aside that's wrapped onto a second line is counted as text.
The exception is a wrap inside a broken word, as in "[cita-" and then "tion needed]", since mending
the word makes those two lines one.

## How text is split into sentences and words

Text has to be UTF-8. UTF-16 with no byte-order mark may not be refused, and English is then listed as
pairs of single letters. Languages such as Chinese need spaces put between their words first.

A sentence ends at `.`, `!`, `?`, `…` or their like in other scripts, at a blank line, at a
dividing line such as `=====` or `* * *`, and at the end of a file. Some ends are missed:
- A heading or a list item with none of those after it is paired with the next line. Add `--lines` if
  each line stands alone, as headlines do.
- A line that's drawn with the Arabic tatweel (U+0640) or the Japanese ー counts as a word.
- The ";" of a Greek question needs a Greek letter since the last stop, so "ο κ. Smith;" runs on.

A word may have an apostrophe or a hyphen inside it, but most other marks split it, and the halves are
counted as a pair. That happens to the Catalan "col·legi", to "H₂O", to the Armenian "Ինչո՞ւ" and to
Hebrew abbreviations with a gershayim (U+05F4).

A word that's broken by a hyphen at the end of a line is counted whole, but not with `--lines` or
across files. The hyphen is always dropped, so "well-" and then "known" count as "wellknown", apart
from "well-known", and "pre-" and then "and post-war" give "preand".

Initials are one word, as in "U.S.A." and "e.g.", and their last stop ends the sentence. They may
start after any hyphen inside a word, as in "non-U.S.", or after an apostrophe that has just the
word's first letter before it, as in "l'O.N.U.". Those are listed as "non-u.s" and "l'o.n.u". After
any other apostrophe the first stop ends the sentence, so "isn't.U.S." is two sentences, and
"dell'O.N.U." is cut into "dell'o" and "n.u". Initials with no last stop are cut too, so a text's
"U.S.A" gives "u.s" and "a".

[NOTES.md](NOTES.md) has the finer rules.

## What's proved, and what's tested

The proofs cover counting, grouping and ranking. They start from the words, sentence boundaries and
fields that were found in the input, and finding those is only tested. So is the arithmetic of the
two scores. The proofs don't rule out a crash, as when memory runs out.

These rules are proved:
- Two words are a pair just when the second follows the first within the window, with no boundary
  between them. A boundary is put at the end of each file.
- Each pair's table counts every pairing in the text once, in the right cell.
- Within a line, every stretch from a "[" to its matching "]" is found as an aside, or as part of a
  larger one, and nothing else is. So a line with no square brackets has no asides.
- With `--headwords`, a word counts as another just when it's given under that one alone, and isn't
  a headword itself. The order of the entries doesn't matter.
- Grouping puts each word's headword in its place, and never adds, loses or doubles a pairing. A
  pair's forms are just the written pairs that count as it, and they add up to its `both`. Its four
  cells add up to the same total as without grouping.
- A line of counts is accepted just when some table has those counts and the pair is new. The pair
  then gets that table.
- Before counts are listed, one warning is sent to standard error if their totals aren't all equal,
  and none if they are.
- Whether words attract or avoid each other is decided exactly. Only those that attract get a rank,
  and only those that avoid each other get a minus sign.
- Pairs that attract come first, then independent ones, and then avoiding ones. Those that attract
  are in order of the chosen score, as computed to six digits from their own tables, however small
  that score is.
- The ranking has just the pairs that `--word`, `--min-count` and `--hide` allow, once each and with
  their tables unchanged. The word that `--word` selects is never hidden.
- With `--top N` it has N of those pairs, or all if there are fewer. No pair that attracts is left
  out for a weaker one.
- `text` reads no file unless its `--word`, if it has one, passes the check for a whole word. Which
  values pass, and that those are then taken, is only tested.
- However long a word is, it can't widen a column of the table past a fixed limit. The proof doesn't
  say what that limit is.

The rest is only tested:
- Both scores are right to six digits. They're compared with exact fractions on small tables, and
  with a 120-digit reference on about 4,000 more, with zero cells and totals up to 2^63 - 1. About
  1,200 of those are too large to add up term by term, so there the reference uses a close
  approximation, which it checks against its own sums on smaller tables.
- Words and sentence boundaries are found as described, with or without `--lines`, and the right
  spellings count as one word. A boundary that isn't found isn't respected.
- Broken words are mended, and that never carries words into another sentence or file.
- `--skip-brackets` leaves out the words of the asides that were found, and changes nothing else,
  such as where a sentence ends.
- The input is cut into lines, so a stray bracket can't swallow the lines after it. Lines that a
  broken word joins count as one, so an aside can run across those.
- A line of counts is split into its fields, and the program stops at one that isn't accepted.
- The warning about totals names the right line and both totals.
- The two lists are read, their bad entries are refused, and `--word` and `--hide` go by headwords.
- `--word` and both lists accept every word that `text` lists.
- Splitting a list among several files changes nothing, and other repeated options work as described.
- A pair's forms are put in order, and the right number of them are shown.
- Ties are broken, and the independent pairs and the avoiding ones are ordered, as NOTES.md says. So
  it's only tested that hiding a word leaves those in the same order.
- The files are read, the options, words and pairs are passed from one step to the next, and the list
  is printed.

## Working on the code

src/main.stet hands over to src/text_command.stet or src/counts_command.stet, so start reading there.
A module's tests are beside it, and its longer proofs are in src/proofs/. The tests that run the whole
program are in src/end_to_end/, by subject, and the scripts in test/ try the built one. To check a
change, run `stet prove --thorough` and then `stet test --thorough --scripts`.
