# Reviews

## 2027-01-06, at 581cf4f

One small bug was found. None was found in the scores, the ranking or `--skip-brackets`.

### What was tried
- 6,000 generated texts against a separate model, mixing brackets, broken words, CRLF, `--window`,
  `--lines` and `--headwords`. A quarter were run again with `--hide` and `--top`. All agreed.
- 5,000 lopsided tables, with one cell under 300 and the others up to 4 × 10^18, against 80-digit
  sums. Both scores were right to six digits.
- 400,000 characters of odd Unicode, other scripts' stops, and blank or odd lines in both lists.
- Files that were cut short, linked, repeated, missing or empty, a folder, a full disk and closed
  streams. The program's own cells, fed back to `counts --cells`, gave the same list.
- Five million words on one line, with and without as many asides, two million tied pairs, a million
  lines of counts, and very long words and runs of marks. The slowest took 28 seconds.

### Bugs
1. **The Arabic end-of-verse sign, ۝ (U+06DD), is counted as part of the word before it.** It only
   affects text that has the sign straight after a word, with no space.
   - Input: `echo 'الرحمن الرحيم۝ الحمد لله. الرحمن الرحيم' | collocate text`. In Latin letters,
     `heavy rain۝ strong wind. heavy rain` does the same.
   - Right answer: "heavy rain" has a `both` of 2. NOTES.md says that a word is a run of letters and
     digits, and that other punctuation only separates words. The sign is a visible mark, and neither
     a letter nor a digit.
   - What it did: it listed "heavy rain" and "heavy rain۝" once each, with no warning, and
     `--word rain` missed the second. With no space after the sign either, `heavy rain۝strong wind`
     gave the one word "rain۝strong", which joins two verses.

### For the owner to decide
README.md or NOTES.md allows each of these, but each gives a wrong pair or loses one with no warning.
In the inputs, ⏎ is a new line.

With `--skip-brackets`:
- Two stray brackets can swallow text across a broken word, though the ticket matches brackets only
  on one line. `the range [0, 1) is a well-⏎known set, unlike the range (0, 1] here` gives just
  "the range" and "range here".
- A sentence whose only stop is in an aside runs on, though SPEC.md says that a window never crosses
  a boundary. `it rained [laughs.] Then we left` gives "rained then".
- A dividing line that has an aside on it doesn't divide. `heavy rain⏎===== [edit]⏎Strong wind`
  gives "rain strong".
- A line with only an aside of marks still divides. `heavy⏎[♪♪]⏎rain` gives no pair, though a
  transcript reads on past `[laughs]`.

In any text:
- A heading with no stop is paired with the next line. `Weather⏎Heavy rain fell` gives "weather heavy".
- A footnote number after a year hides the stop. `It ended in 1999.12 People left` gives
  "1999.12 people".
- Any hyphen between letters at a line's end is mended. `I was going to-⏎John said no` gives the word
  "tojohn", and `pre-⏎and post-war` gives "preand".
- Marks that some languages write inside a word split it, and the halves are listed as a pair:
  Catalan "col·legi", Hebrew "צה״ל" and Armenian "Ինչո՞ւ".
- English in UTF-16 with no byte-order mark isn't refused, and is listed as pairs of single letters.
- `--word 'rain.'` and `--word 'rain '` list nothing and exit with 0, though `--hide` refuses "rain.".
