# Notes

## Open questions about the spec
- Should the Arabic sign for a disputed end of a verse (U+08E2) end a sentence, as U+06DD does? The
  ticket names only U+06DD and keeps all other answers, so U+08E2 is still part of the word before it,
  and joins that to a word straight after it.

## Rules that must always hold
1. Two words from different sentences are never counted as a pair, or joined into one word.
2. Every pairing in the window is counted once, and falls in exactly one cell of each table.
3. Both scores are right to six significant digits, even with a zero cell, totals in the billions,
   or a probability too small for floating point.
4. Words that avoid each other are never ranked as partners, whichever score orders the list.
5. A partner is never listed below one whose chosen score is weaker, to six digits.
6. A line of counts that no table could have is refused, and never scored.
7. Every pair that the options allow is listed once, and `--top` keeps the start of that list.
8. Breaking a word between two letters, with a hyphen and a new line, never changes the list, unless
   `--lines` is given.
9. Counts whose totals disagree are never listed without a warning, unless it can't be written.
10. Grouping never adds, loses or doubles a pairing. A pair's forms add up to its `both`, and its four
    cells add up to the same total as without `--headwords`.
11. Hiding a word never changes the table or the scores of any pair that's listed, or their order.
12. With `--skip-brackets`, no word inside an aside is counted in any cell, or takes a place in the
    window.
13. A text with no square brackets gives the same list with `--skip-brackets` as without it.
14. `--skip-brackets` never adds, moves or removes the end of a sentence.
15. Splitting a list's lines among several files never changes the output.
16. Every word that `text` lists is accepted, just as it's listed, by `--word` and in both lists.

## Other rules that a user would notice
- Word order matters: "heavy rain" and "rain heavy" are two pairs.
- A word is a run of letters and digits. It may have an apostrophe or a hyphen inside it, and a
  comma or a stop between the digits 0 to 9 ("1,000", "3.14"). Other punctuation only separates
  words, as do control characters that don't break a line.
- A word is broken just where a line ends with a letter, any accents and one hyphen, and the next
  line starts with a letter. Spaces and tabs around the break are ignored. Any script's hyphen
  counts, and so does a soft one, but a dash doesn't. Errors number the lines as the file does.
- A broken word isn't mended across an invisible character. So a direction mark or a zero-width
  joiner next to the hyphen, or at the start of the next line, leaves two words. So do a no-break
  space there, and a soft hyphen next to a plain one.
- A single letter that ends a sentence is taken for an initial if more follow with no space, so
  "plan-B.U.S." and "I'm.U.S." are one word each.
- A hyphen that breaks a word is dropped before initials are looked for, so "non-" and then "U.S." on
  the next line give "nonu".
- The stop in "Dr. Smith" ends a sentence, since nothing can tell it from "Elm Dr. Heavy rain fell".
- "1999.12" is a number, even where it's a stop and a footnote, so words are paired across it.
- A form feed, a lone carriage return and Unicode's other line and paragraph separators end a sentence.
- A mark that's often typed for a script's stop ends a sentence that has a letter of that script in
  it so far: `;` for Greek, `:` for Armenian, `|` for Devanagari, Bengali, Gurmukhi and Odia, and
  `::` or `፡፡` for Ethiopic.
- ৷ (U+09F7), which is typed for the Bengali stop, and the Arabic end-of-verse sign (U+06DD) end a
  sentence in any script. A verse's number after that sign is the first word of the next sentence.
- A line that has only spaces and invisible formatting characters is blank.
- A dividing line has no word and at least three visible characters. Spaces, control characters and
  invisible formatting ones don't count. So a line with only ",", "--" or ">" ends no sentence.
- A heading or a list item with no stop, blank line or dividing line after it is paired with the next
  line, unless `--lines` is given.
- Whether a line is blank or dividing goes by how it's written, asides and all. So with
  `--skip-brackets` a line with only "[...]" still ends a sentence, and "-- [laughs] --" doesn't.
- Brackets don't match across a form feed, a lone carriage return or Unicode's other line and
  paragraph separators.
- In text, the ways of typing an accent, an apostrophe or a hyphen count as one, and a soft hyphen is
  dropped. Between letters or digits, ’, ‘, ʼ, ´, ＇ and a backtick are all apostrophes.
- In text and its `--word`, the ligatures ﬀ, ﬁ, ﬂ, ﬃ, ﬄ, ﬅ and ﬆ count and are shown as plain letters.
- Other spellings are counted apart, such as "STRASSE" and "Straße", Turkish "Işık" and "ışık", and a
  word with and without a zero-width joiner or non-joiner.
- In counts, words are kept as they're spelled, and `--word` has to match exactly.
- In text, "İ" counts as "i", and a Greek sigma is shown as "σ" or "ς" by its place in the word.
- An "i" with a dot above and another mark, such as one below, counts as two different words, by the
  order of the marks. With a few rare marks, such as U+0345, it's listed in the other order, so
  `--word` and the lists accept it but match the other word.
- From text, only pairs that appear together at least once are listed.
- A line of counts holds two words, their joint count, each word's total and the grand total. With
  `--cells` it holds the two words and the table's four cells.
- A line of counts that has tabs is split only at those, so its words may have spaces. Blank lines
  are skipped. There are no comments or header lines, and a pair that's given twice is refused.
- The warning about totals comes before the list. If a line is refused, only that error is written.
- If the warning can't be written, as when standard error is closed or its disk is full, the counts
  are still listed and the exit code is still 0.
- A byte-order mark is dropped from the start of any line, so files can be joined with `cat`.
- Scores that agree to six digits tie. Then the other score decides, then the higher joint count,
  and then the words, by code point. Tied pairs still get different ranks.
- Below the partners come the independent pairs, and then the avoiding ones, with the strongest
  avoidance last. `--top` counts those rows too.
- A table with an empty row or column scores 0, with a probability of 1.
- A control character in a word is shown as U+FFFD.
- In a table, a word that's over 40 columns wide is shown whole, and pushes only its own row out of line.
- A word that counts as itself, though it's given as a form, is also just itself to `--word` and
  `--hide`. So hiding "leaves" hides neither "leaf" nor "leave", if it's given under both.
- Headwords don't chain. With "find found" and "found founded", "founded" counts as "found".
- In text, invisible characters that are dropped from words, such as a direction mark, may be around
  `--word` or an entry in a list. Spaces around a list's line are ignored, but not around `--word`.
- In counts, a hidden word may have spaces or punctuation, and no entry that's UTF-8 is refused.
- In both lists, blank lines, CRLF and byte-order marks are treated as in counts, and so is a stray
  carriage return or form feed at either end of a line, which is ignored.
- The headwords are read first, then the hidden words, and then the input. The first fault is the one
  that's reported. A list has to be a file, and can't be `-`.
- Forms with the same count are ordered by their first word and then their second, by code point.
