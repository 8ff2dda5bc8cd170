# highlights
A Stet package for review screens. Give it the lines that a block lost and the lines that it gained. It works out which old lines became which new ones, highlights the words or characters that differ in each pair, and notices lines that were only split or joined.

This is what demo/main.stet prints, with the highlights in brackets:

    added                                     | # Prices are in cents.
    edited    total = sum(prices)             | total = sum(prices)[ + tax]
    edited    colo[u]r = pick("[red]", theme) | color = pick("[green]", theme)
    removed   debug_dump(state)               |
    split     send(customer, receipt, total)  | send(customer,
    split                                     |      receipt, total)
    added                                     | audit.record(order)
    unchanged return total                    | return total

## Using it
Add it to your program with `stet add PATH/TO/THIS/FOLDER review/highlights`. It uses no files, network or clock.

```stet
import review/highlights

fn main() {
  removed = "a red hat\nthe colour of it".lines()
  added = "something new\na blue hat\nthe color of it".lines()
  comparison = highlights.compare(removed, added, threshold: 50)

  for pairing in comparison.pairings {
    Console.print("line {pairing.removed.start} became line {pairing.added.start}")
  }

  for line in comparison.removed {
    var shown = ""
    for span in line.spans {
      shown.add(if span.is_highlighted { "[{span.text}]" } else { span.text })
    }

    Console.print(shown)
  }
}
```
```text
line 0 became line 1
line 1 became line 2
a [red] hat
the colo[u]r of it
```

| Name | What it is |
|-|-|
| `compare(removed, added, threshold: 50, reach: 64)` | Compares one block, and returns a `Comparison`. The threshold is a `Percent`, so check a user's number with `highlights.Percent.of(n)`. |
| `comparison.removed`, `.added` | A `Line` for each line given, with its `spans`. An unpaired line is all plain. |
| `comparison.pairings` | From top to bottom. Each has `removed` and `added` ranges of lines (from 0, with `end` left out), a `similarity`, and a `kind`: `unchanged`, `edited`, `split`, `joined` or `rewrapped`. |
| `comparison.rows()` | The rows of a side-by-side view. |
| `line.marked(open, close)` | The line with markers around its highlights, such as a terminal's color codes. It escapes nothing. |
| `similarity(removed, added)` | How alike two lines are, from 0 to 100. |

## How it decides
- **A character** is what a reader sees as one, such as a letter with its accent, or a flag.
- **A word** is a run of letters, digits and underscores, or any other single visible character. In scripts without spaces, such as Chinese, each character is a word.
- **A change is narrowed** to characters if it keeps at least two thirds of the two words' characters.
- **Similarity** is the share of the two lines' visible characters that stays plain. Spaces don't count toward it, but changed ones are highlighted.
- **The pairings** are those that keep the most text, weighted by similarity, without crossing.
- **Split, joined and rewrapped** lines differ only in their breaks and in the spaces at the ends of lines.

## Large blocks
If either side has at most `reach` lines, every pair is tried. Otherwise a line is only tried near where a quick diff puts it, and the same goes for a line's words and a word's characters. That can miss a pairing or highlight more than it has to, but breaks none of the rules below.

Beyond that size, time grows about in proportion to the text. These are from bench/main.stet, on one core:

| Block | 60 KB a side | 600 KB a side |
|-|-:|-:|
| Lines of 10 words, edited or unrelated | 0.2 s | 2.7 s |
| One long line | 0.1 s | 0.7 s |
| Lines of 200 words | 0.8 s | 19 s |
| Lines of random hashes | 3 s | 36 s |

An ordinary block of seven lines takes about 0.1 ms. A smaller `reach` is faster. Looking for a join among thousands of identical lines takes quadratic time, about 2 s for 10,000.

## What's proved
For every call of `compare` that returns:
- Each line's spans join back into exactly that line.
- Pairings never cross, and no line is in two of them.
- No pairing's `similarity` is below the threshold. Working that number out is only tested.
- A line that's in no pairing has no highlights.

The first relies on Unicode's characters covering the whole line, which is checked on every call. A span is a `Text`, so it can't hold part of a code point.

## What's only tested
On generated blocks, and against a plain model in tests/:
- Spans never divide a character that's made of several code points.
- A pairing's similarity is the share that its spans leave plain, and the best pairings are found when every pair is tried.
- What's left plain is the same in both lines of an edit, so no change is hidden.
- Splits and joins are found, and nothing else is called one.
- `rows` has every line once and in order, and no input causes a panic.
