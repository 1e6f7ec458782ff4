# collocate

Finds collocations, such as "heavy rain". It ranks pairs of words by log-likelihood (G²) and by
Fisher's exact test, from text or from counts that were gathered elsewhere.

Build it with `stet build -o tmp/collocate`, and put that file on your PATH. `collocate text --help`
lists the options.

## From text

    $ echo 'Heavy rain fell. We had heavy rain and strong wind. Strong wind, heavy rain!' | collocate text --top 2
    rank  first   second  log_likelihood    fisher_p  relation  both  first_only  second_only  neither
       1  heavy   rain           12.8910  0.00606061  attract      3           0            0        8
       2  strong  wind           10.4311   0.0181818  attract      2           0            0        9

`collocate text --window 3 FILE...` pairs each word with the three that follow it in its sentence.
The default is 1. Order matters, so "rain heavy" is another pair. The last four columns are the
pair's table: the pairings that have both words in their places, only the first, only the second,
or neither. Wider windows overlap, so read their probabilities as a ranking and not as a strict test.

A sentence ends at `.`, `!`, `?`, `…` or their like in other scripts, at a blank line, and at the
end of a file. Add `--lines` if each line stands alone, as headlines do. Case is ignored. Text has
to be UTF-8, and languages such as Chinese need spaces put between their words first.

## From counts

Each line is `FIRST SECOND BOTH FIRST_TOTAL SECOND_TOTAL TOTAL`, split by spaces or tabs. With
`--cells`, the last three are `FIRST_ONLY SECOND_ONLY NEITHER` instead. The total may be up to 2^63 - 1.

    $ printf 'the of 0 600000000 300000000 10000000000\nheavy rain 30000 1000000 2000000 10000000000\n' | collocate counts
    rank  first  second  log_likelihood        fisher_p  relation   both  first_only  second_only     neither
       1  heavy  rain            242382  7.31530e-52636  attract   30000      970000      1970000  9997030000
       -  the    of          -3.77118e7         1.00000  avoid         0   600000000    300000000  9100000000

## Reading the list

- `fisher_p` is the probability of at least that many joint appearances, given the table's totals.
- Only words that meet more often than chance predicts get a rank. The rest come after them, and
  those that avoid each other have a minus sign on their log-likelihood.
- `--by fisher` ranks by that probability. `--word rain`, `--min-count 5` and `--top 20` choose
  rows without changing any score, and `--format tsv` is for other programs.

It exits with 1 for a bad line, which it names, and with 2 for a wrong option or an unreadable file.
Twenty million words with 9.5 million different pairs take about 35 seconds and 2 GB, or 8 seconds
and 1 GB with `--min-count 5`.

## What's proved, and what's tested

Proved:
- Counting a sentence adds each pairing in its window once, and nothing else, so it never pairs a
  word with one from outside that sentence.
- Totals are turned into the table that has them, and are refused only if no table does.
- Whether words attract or avoid each other is decided exactly, and only those that attract are
  given a rank.
- In the sorted list, nothing is above a partner except partners whose chosen score, as computed,
  is at least as strong. Sorting loses no pair.

Only tested:
- That both scores are right to six digits. They're compared with a 120-digit reference on about
  2,700 tables, with zero cells and totals up to quintillions, and with exact fractions on small ones.
- Finding the words and the sentence boundaries, and adding up each word's totals.
- Reading lines of counts, comparing six-digit scores, breaking ties, choosing rows and printing.
