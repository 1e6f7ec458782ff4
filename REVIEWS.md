# Reviews

## 2027-01-06, at 581cf4f

One small bug was found. None was found in the scores, the ranking or `--skip-brackets`.

### What was tried
- 6,000 generated texts against a separate model, mixing brackets, broken words, CRLF, `--window`,
  `--lines` and `--headwords`. A quarter were run again with `--hide` and `--top`. All agreed.
- 5,000 lopsided tables, with one cell under 300 and the others up to 4 × 10^18, against 80-digit
  sums. Both scores were right to six digits.
- 400,000 characters of odd Unicode, other scripts' stops, and blank or odd lines in both lists.
- Files that were cut short, linked, repeated, missing or empty, a folder, a full disk and closed
  streams. The program's own cells, fed back to `counts --cells`, gave the same list.
- Five million words on one line, with and without as many asides, two million tied pairs, a million
  lines of counts, and very long words and runs of marks. The slowest took 28 seconds.

### Bugs
1. **The Arabic end-of-verse sign, ۝ (U+06DD), is counted as part of the word before it.** It only
   affects text that has the sign straight after a word, with no space.
   - Input: `echo 'الرحمن الرحيم۝ الحمد لله. الرحمن الرحيم' | collocate text`. In Latin letters,
     `heavy rain۝ strong wind. heavy rain` does the same.
   - Right answer: "heavy rain" has a `both` of 2. NOTES.md says that a word is a run of letters and
     digits, and that other punctuation only separates words. The sign is a visible mark, and neither
     a letter nor a digit.
   - What it did: it listed "heavy rain" and "heavy rain۝" once each, with no warning, and
     `--word rain` missed the second. With no space after the sign either, `heavy rain۝strong wind`
     gave the one word "rain۝strong", which joins two verses.

### For the owner to decide
README.md or NOTES.md allows each of these, but each gives a wrong pair or loses one with no warning.
In the inputs, ⏎ is a new line.

With `--skip-brackets`:
- Two stray brackets can swallow text across a broken word, though the ticket matches brackets only
  on one line. `the range [0, 1) is a well-⏎known set, unlike the range (0, 1] here` gives just
  "the range" and "range here".
- A sentence whose only stop is in an aside runs on, though SPEC.md says that a window never crosses
  a boundary. `it rained [laughs.] Then we left` gives "rained then".
- A dividing line that has an aside on it doesn't divide. `heavy rain⏎===== [edit]⏎Strong wind`
  gives "rain strong".
- A line with only an aside of marks still divides. `heavy⏎[♪♪]⏎rain` gives no pair, though a
  transcript reads on past `[laughs]`.

In any text:
- A heading with no stop is paired with the next line. `Weather⏎Heavy rain fell` gives "weather heavy".
- A footnote number after a year hides the stop. `It ended in 1999.12 People left` gives
  "1999.12 people".
- Any hyphen between letters at a line's end is mended. `I was going to-⏎John said no` gives the word
  "tojohn", and `pre-⏎and post-war` gives "preand".
- Marks that some languages write inside a word split it, and the halves are listed as a pair:
  Catalan "col·legi", Hebrew "צה״ל" and Armenian "Ինչո՞ւ".
- English in UTF-16 with no byte-order mark isn't refused, and is listed as pairs of single letters.
- `--word 'rain.'` and `--word 'rain '` list nothing and exit with 0, though `--hide` refuses "rain.".

## 2027-01-06, a second look, at 988db9b

The code is the same as above. Three small bugs were found, all in finding words and sentences. None
was found in the scores, the ranking or the counting.

### What was tried
- Every table with cells from 0 to 14, and 500 larger ones, against exact sums. Then the whole order
  of that list by either score, with its ties, `--top` on shuffled lines, both layouts of counts and
  both formats. All agreed.
- Every character against its decomposed form, accents in different orders, a broken word at every
  letter, 318,000 listed words read back in as text, initials, and the marks that are typed for stops.
- The command line: options that are repeated or come before the command, extreme values, odd file
  names, 30,000 files, and lists that are pipes or have the wrong layout.
- Input that comes a byte at a time, a slow reader, and a file that's replaced or emptied while it's
  being read. The replaced one was read to its end, and the emptied one was refused.
- A line of 4.5 GB, five billion pairings, and 5,000 tables at a time with Fisher's longest tails.
  Twenty million words with ten million different pairs took 58 seconds and 2.2 GB here, where
  README.md says about 35 seconds. With `--window 5 --top 50 --by fisher` they took two minutes.

### Bugs
1. **Bengali sentences that end in ৷ (U+09F7) run together.** The character is meant for sums of
   money, but it looks like the stop । (U+0964) and is often typed for it. A text that uses it
   throughout loses the boundary at every such stop.
   - Input: `echo 'আজ বৃষ্টি৷ কাল রোদ' | collocate text` ("Rain today. Sun tomorrow").
   - Right answer: two pairs, as with । or `|` in its place. SPEC.md says that a window never reaches
     across a boundary, and README.md that a sentence ends at a stop's like in other scripts. NOTES.md's
     list of the marks that are typed for a stop has only `|` for Bengali.
   - What it did: it also listed "বৃষ্টি কাল", across the boundary, with no warning.
2. **Initials after a hyphen or an apostrophe are cut off at their first stop.**
   - Input: `echo 'sold to non-U.S. firms' | collocate text`, or in French, `selon l'O.N.U.`
   - Right answer: "to non-u.s" and "selon l'o.n.u". NOTES.md says that a hyphen or an apostrophe may be
     inside a word, and that stops between single letters are too. Plain "U.S." does give "u.s".
   - What it did: it listed "to non-u" and "selon l'o". So "non-U.S." and "non-U.K." count as one word,
     `--word non-U.S` lists nothing, and `--hide` refuses "non-u.s".
3. **An "i" with a dot above and a mark below counts as two words, by the order of the marks.** This is
   rare, but Lithuanian that shows stress has such letters.
   - Input: `printf 'heavy i\u0328\u0307s. heavy i\u0307\u0328s' | collocate text`, in a UTF-8 locale.
   - Right answer: one pair with a `both` of 2, as with "e" in place of "i". Unicode holds the two
     spellings to be the same, and NOTES.md says that the ways of typing an accent count as one.
   - What it did: it listed "heavy į̇s" and "heavy įs" once each.

### For the owner to decide
README.md or NOTES.md allows each of these, or says nothing of it. Each gives a wrong list with no
warning, and exits with 0. In the inputs, ⏎ is a new line.

Options and lists:
- An option that's given twice keeps only its last value. `--hide a --hide b` hides none of the words
  in `a`, even if that file is missing. `--headwords` and `--word` do the same.
- Cells that are read as totals can turn partners into avoiders. `heavy rain 30 970 1970 7030` without
  `--cells` is scored as another table, and so are totals with it. Only unequal totals would show it.
- A headword of two words is split, even on a line with tabs. With "ice cream", a tab and "ice creams"
  in the list, `whipped cream` is listed as "whipped ice".
- A list of headwords that has each form first, as in "rains rain" and "rained rain", doesn't group them.
- In counts, a list of hidden words hides nothing if it has a second column, lone carriage returns
  for line ends, or is UTF-16 with no byte-order mark. `text` refuses all three.

Text:
- A dividing line that's drawn with the Arabic ـ or the Japanese ー counts as a word, since Unicode
  calls those letters. `heavy rain⏎ــــــــــ⏎strong wind` pairs it with "rain" and with "strong".
- A Greek question runs on if it has no Greek letter after an abbreviation.
  `Πού είναι ο κ. Smith; Δεν ξέρω` gives "smith δεν".
- Initials with no last stop lose their last letter. `made in U.S.A today` gives "in u.s" and "a today".
- A subscript splits a word. `pure H₂O and CO₂ gas` gives "h o" and "co gas".
- With `--skip-brackets`, an editor's change inside a word leaves a different word. `[T]he court` gives
  "he court", and a page number, as in `hea[Pg 12]vy`, gives "hea vy".
