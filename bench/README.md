# Times
To time the package on your own machine, run this from the top of its folder. Each argument is a size, in lines of ten words, so these two are 60 KB and 600 KB a side. The larger takes several minutes.

    stet build bench/main.stet -o tmp/bench
    tmp/bench 1000 10000

The programs in checks/ hold some blocks to a time limit, and test/speed.sh runs them.

## Usual text
In a large block, time usually grows about in proportion to the text. These are from main.stet, on one core, and a busy machine can take twice as long:

| Block | 60 KB a side | With `across_breaks` | 600 KB a side | With `across_breaks` |
|-|-:|-:|-:|-:|
| Lines of 10 words, edited or rewrapped | 0.1 s | 0.4 s | 1 s | 5 s |
| Lines of 10 words, unrelated | 0.1 s | 0.6 s | 1.5 s | 8 s |
| One long line | 0.05 s | 0.1 s | 0.5 s | 0.9 s |
| Lines of 200 words | 0.4 s | 0.9 s | 8 to 12 s | 17 to 36 s |
| Lines of random hashes | 0.05 s | 0.15 s | 0.4 s | 1.2 s |
| Lines of one SHA-256 hash in hex, unrelated | 0.03 s | 0.15 s | 0.3 s | 1 s |
| Lines of 15 such hashes | 0.15 s | 0.3 s | 2.7 s | 5.5 s |
| Lines of 10 decimals of 15 places, each edited | 0.4 s | 1.1 s | 5 s | 12 s |
| Lines of 50 such decimals | 0.7 s | 1.6 s | 15 s | 31 s |
| Rows of 10 digits and commas, indented below new ones | 1.3 s | 6 s | 12 s | 70 s |

An ordinary block of seven lines takes about 0.02 ms, or 0.05 ms with `across_breaks`. With it, 1,000 calls that were each split into four lines and given a comma take 0.4 s. Without it, a smaller `reach` is faster.

Joining 40,000 lines of `0,` into one takes about 0.05 s, which is no longer than with different numbers. The same goes for splitting them again, and for a join that fails at its very end. With `across_breaks`, each takes about 0.5 s.

## Names that are compared by parts
With `by_parts`, time goes by the number of parts. That costs nothing much if no word has several. The names here have three words each, and each cell has the time without `by_parts` and then with it:

| Block | 60 KB a side | With `across_breaks` | 600 KB a side | With `across_breaks` |
|-|-:|-:|-:|-:|
| Lines of 10 plain words, edited | 0.1 s → 0.1 s | 0.25 s → 0.25 s | 0.9 s → 0.9 s | 3 s → 3 s |
| The same words as `CamelCase` names | 0.03 s → 0.1 s | 0.1 s → 0.35 s | 0.25 s → 0.8 s | 0.9 s → 2.7 s |
| `CamelCase` names, unrelated | 0.04 s → 0.15 s | 0.1 s → 0.5 s | 0.35 s → 1.2 s | 1.1 s → 6 s |
| `snake_case` names, edited or unrelated | 0.07 s → 0.3 s | 0.15 s → 0.8 s | 0.8 s → 2.5 s | 1.7 s → 9 s |
| `snake_case` names, 67 to a line | 0.3 s → 0.6 s | 0.6 s → 1.5 s | 7 s → 14 s | 14 s → 30 s |
| Lines of random hashes in mixed case | 0.04 s → 0.45 s | 0.1 s → 1.7 s | 0.4 s → 6 s | 1.2 s → 27 s |

A word of very many parts costs the most. If each of 1,000 edited lines has a row of 55 underscores, which is 60 KB a side, they take 1.7 s with `by_parts` and 0.04 s without. With `across_breaks`, that's 4 s and 0.1 s.

## Slow text
There's no limit on a call's work, and some text takes far longer. These blocks aren't in main.stet.

| Block | Size a side | Time | With `across_breaks` |
|-|-:|-:|-:|
| 40,000 lines of `0,` joined into 40 lines of 1,000 | 120 KB | 13 s | 29 s |
| The same, joined into 2 lines of 20,000 | 120 KB | 11 s | 23 s |
| 40,000 blank lines between `a` and `b`, if `a` is tried with each of 40,000 lines of `a b` | 40 and 160 KB | 9 s | 19 s |
| Forty lines of forty words, each of 36 random a's and b's | 60 KB | 6 s, or 2.5 s with a `reach` of 4 | 17 s |
| Sixty lines of three hex numbers, each of 300 digits | 54 KB | 8 s | 23 s |
| Rewrapped prose in which two words run together every ten lines, with `by_parts` | 60 KB | 0.1 s | 11 s |
| 32 short lines against 10,000, all of the same three words | 0.1 and 200 KB | 0.02 s | 3 s |

The first three are slow because a long join could start at any of thousands of lines, and each is read in full.
