# Notes

## Open questions about the spec
- **What do gathered counts look like?** The spec gives no format. A line holds two words, their
  joint count, each word's total and the grand total, as corpus tools usually publish them. With
  `--cells` it holds the table's four cells instead.
- **Does word order matter?** We take it that it does: "heavy rain" and "rain heavy" are two pairs.
- **Does the stop in "Dr. Smith" end a sentence?** Nothing can tell it from "Elm Dr. Heavy rain
  fell". The spec forbids crossing a boundary and doesn't forbid stopping early, so it does.

## Rules that must always hold
1. Two words from different sentences are never counted as a pair.
2. Every pairing in the window is counted once, and falls in exactly one cell of each table.
3. Both scores are right to six significant digits, even with a zero cell, totals in the billions,
   or a probability too small for floating point.
4. Words that avoid each other are never ranked as partners, whichever score orders the list.
5. A stronger partner is never listed below a weaker one.
6. Counts that can't be true are refused, and never scored.
