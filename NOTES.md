# Notes

## Rules that must always hold
1. Two words from different sentences are never counted as a pair, or joined into one word.
2. Every pairing in the window is counted once, and falls in exactly one cell of each table. That
   holds with `--headwords` too, so a pair's forms add up to its `both`, and its four cells add up to
   the same total as without grouping.
3. Both scores are right to six significant digits, even with a zero cell, totals in the billions,
   or a probability too small for floating point.
4. Words that avoid each other are never ranked as partners, whichever score orders the list.
5. A partner is never listed below one whose chosen score is weaker, to six digits.
6. Every pair that the options allow is listed once, and `--top` keeps the start of that list.
7. Hiding a word never changes the table or the scores of any pair that's listed, or their order.
8. A line of counts that no table could have is refused, and never scored.
9. Counts whose totals disagree are never listed without a warning, unless it can't be written.
10. Breaking a word between two letters, with a hyphen and a new line, never changes the list, unless
    `--lines` is given.
11. With `--skip-brackets`, no word inside an aside is counted in any cell, or takes a place in the
    window. The option never adds, moves or removes the end of a sentence, or changes the list for a
    text with no square brackets.
12. Splitting a list's lines among several files never changes the output.
13. Every word that `text` lists is accepted, just as it's listed, by `--word` and in both lists.

## Other rules that a user would notice

### Words
- A word is a run of letters and digits. It may have an apostrophe or a hyphen inside it, and a
  comma or a stop between the digits 0 to 9 ("1,000", "3.14"). So "1999.12" is a number even where
  it's a stop and a footnote, and words are paired across it. Other punctuation only separates
  words, as do control characters that don't break a line.
- A single letter that ends a sentence is taken for an initial if more follow with no space, so
  "plan-B.U.S." and "I'm.U.S." are one word each.
- A word is broken just where a line ends with a letter, any accents and one hyphen, and the next
  line starts with a letter. Any script's hyphen counts, and so does a soft one, but a dash doesn't.
  Only spaces and tabs may be around the break, so a direction mark, a zero-width joiner, a no-break
  space or a second hyphen, even a soft one, leaves two words. The hyphen is dropped before initials
  are looked for, so "non-" and then "U.S." give "nonu".
- In text, these spellings count as one: the ways of typing an accent or a hyphen; the apostrophes
  ', ’, ‘, ʼ, ´, ＇ and a backtick; a word with and without a soft hyphen; "İ" and "i"; the ligatures
  ﬀ, ﬁ, ﬂ, ﬃ, ﬄ, ﬅ and ﬆ and the plain letters that they're shown as; and "σ" and "ς", which are shown
  by their place in the word. Others count apart, such as "STRASSE" and "Straße", Turkish "Işık" and
  "ışık", and a word with and without a zero-width joiner or non-joiner.
- An "i" with a dot above and another mark, such as one below, counts as two different words, by the
  order of the marks. With a few rare marks, such as U+0345, it's listed in the other order, so
  `--word` and the lists accept it but match the other word.

### Sentences
- The stop in "Dr. Smith" ends a sentence, since nothing can tell it from "Elm Dr. Heavy rain fell".
- A mark that's often typed for a script's stop ends a sentence that has a letter of that script in
  it so far: `;` for Greek, `:` for Armenian, `|` for Devanagari, Bengali, Gurmukhi and Odia, and
  `::` or `፡፡` for Ethiopic. ৷ (U+09F7), which is typed for the Bengali stop, ends one in any script.
  So does the Arabic end-of-verse sign (U+06DD), and a verse's number after it starts the next one.
- As a limit, the Arabic sign for a disputed end of a verse (U+08E2) ends no sentence. It's part of
  the word before it, and joins that to a word straight after it.
- A form feed, a lone carriage return and Unicode's other line and paragraph separators end a
  sentence, and brackets don't match across them.
- A blank line has only spaces and invisible formatting characters. A dividing line has no word, and
  at least three characters besides those and control characters, so a line with only ",", "--" or
  ">" ends no sentence. Both go by how the line is written, asides and all. So with `--skip-brackets`
  a line with only "[...]" still ends a sentence, and "-- [laughs] --" doesn't.

### Counts
- A line of counts that has tabs is split only at those, so its words may have spaces. Words are kept
  as they're spelled. Blank lines are skipped. There are no comments or header lines, and a pair
  that's given twice is refused.
- If a line is refused, only that error is written, and no warning about totals. If the warning can't
  be written, as when standard error is closed or its disk is full, the counts are still listed and
  the exit code is 0.

### Lists and `--word`
- Headwords don't chain. With "find found" and "found founded", "founded" counts as "found".
- A word that counts as itself, though it's given as a form, is also just itself to `--word` and
  `--hide`. So hiding "leaves" hides neither "leaf" nor "leave", if it's given under both.
- Spaces, and a stray carriage return or form feed, are ignored at either end of a list's line. In
  text, invisible characters that are dropped from words, such as a direction mark, may be around an
  entry or `--word`.
- In counts, a hidden word may have spaces or punctuation, and no entry that's UTF-8 is refused.

### Files
- The headwords are read first, then the hidden words, and then the input. The first fault is the one
  that's reported, by its line's number in its own file. A list has to be a file, and can't be `-`.
- In any file, a line may end with CRLF, and a byte-order mark is dropped from the start of any line,
  so files can be joined with `cat`.

### The ranking
- From text, only pairs that appear together at least once are listed.
- Scores that agree to six digits tie. Then the other score decides, then the higher joint count,
  and then the words, by code point. Tied pairs still get different ranks.
- Below the partners come the independent pairs, and then the avoiding ones, with the strongest
  avoidance last. `--top` counts those rows too.
- A table with an empty row or column scores 0, with a probability of 1.
- Forms with the same count are ordered by their first word and then their second, by code point.
- A control character in a word is shown as U+FFFD.
- In a table, a word that's over 40 columns wide is shown whole, and pushes only its own row out of line.
