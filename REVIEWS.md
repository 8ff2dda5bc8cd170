# Reviews

## 2027-01-07, at 3b66735
Two bugs, both in large blocks. None was found in small ones.

### What was tried
All of it went through a built caller, which isn't committed.
- The ticket's seven cases, and names in several scripts, with accents, odd digits and odd spaces.
- 24,000 random blocks of up to seven lines, with each option on and off, against a separate model written from the rules. They had many ties, and emoji, flags, stray accents and carriage returns at their breaks. The pairings, kinds and similarities all agreed, and nothing panicked.
- 1,280 blocks made from real Python, by indenting, renaming, splitting or commenting out known lines among unrelated ones.
- The times of 24 shapes of data at 60 KB a side, such as CSV, hashes, DNA, base64 and tables of repeated rows.
- `stet add`, which counts five panics and one unproved guard, as README.md says.

### Bug 1: a reworked call with every word whole isn't found in a large block
Input: `compare(removed, added, across_breaks: true)`, with N from 1 to 70.

    removed, 72 lines:
      for i in range(0, n, 2):
      previous_N = previous(previous, previous)        (70 lines)
      schedule_delivery(customer_address, delivery_window, insurance_amount)

    added, 76 lines:
      schedule_delivery(
          customer_address,
          delivery_window,
          insurance_amount,
      )
      waylaying_N = waylaying(waylaying, waylaying)    (70 lines)
      for i in range(0, n, 2):

- **Right answer:** old line 71 is reworked into new lines 0 to 4, 99% alike. NOTES.md says that in a larger block "reworked lines that leave most words whole are still found", and so does README.md. The call keeps 68 characters, and the `for` line, which would cross it, only 19.
- **What it did:** it returned no pairings at all. The call is found if the two `for` lines are taken out, or with `reach: 1000`, or with `by_parts`.
- **It happens in real code,** with `by_parts` on or off. Calls were split like this one, with 70 to 200 lines of Python's standard library above the old ones, and as many others below the new ones. In 118 of 1,000 such blocks, the answer was worth less than pairing just the calls. In one, the call lost to two blank lines and two chance edits. All 118 got better answers with `reach: 2000`.

### Bug 2: a table of decimal numbers takes minutes, and README.md doesn't say so
Input: `compare(removed, added)`, on a CSV file whose numbers changed in their last digit, as when a calculation is run again. There are 600 lines of 50 numbers, or 555 KB a side. Counting both from 0, number j of old line i is `sin(50 * i + j)` to 15 places. In the new line, each number's last digit is one higher, and 9 becomes 0.

- **Right answer:** 600 edits, in seconds. With `reach: 2`, the very same pairings and spans take 0.8 s. There's no limit on a call's work, but NOTES.md says that README.md "gives whatever stays slow, with true times". It has no row for numbers, and its nearest, "Lines of 200 words", says 12 to 18 s for this much text.
- **What it did:** it gave the right pairings after 163 s.
- **Others like it,** with default options, unrelated sides and two running at once:

| Block | Size a side | Time | README.md's nearest row |
|-|-:|-:|-|
| 3,000 lines of 10 such numbers | 555 KB | 96 s | Lines of 10 words, unrelated: 1.9 s |
| 300 of those lines | 55 KB | 8 s | The same: 0.2 s |
| 60 lines of 15 SHA-256 hashes in hex | 59 KB | 27 s | Lines of random hashes: 2.5 s |

### Known gaps that could hurt, for the owner to decide
- With `by_parts` and `across_breaks`, words that run together are 100% alike, with nothing highlighted: `return` above `Value` against `returnValue`, or `x = new` above `Foo()` against `x = newFoo()`. That's NOTES.md's open question, but here a keyword is swallowed, and the code means something else. With both options off, the first is `return[Value]`.
- `// Pay now.` above `pay()`, against `// Pay now. pay()`, is a join with no highlight, though the call is now commented out. The owner has settled this.
- Beyond `reach`, even an exact copy can be missed. Take bug 1's block without its `for` lines, and leave the call on one line in both sides. Nothing is paired, with `across_breaks` or without it, though the call is found with that option when it's split. README.md allows a miss, but also says that edits which leave some words whole are still found.

## 2027-01-07, second review, at 6b40c93
Three more bugs. Two give wrong pairings in large blocks, and one needs a small `reach`. The first review's two are still open, and weren't tried again.

### What was tried
This review looked where the first didn't, through built callers that aren't committed. These held up:
- Which spaces are highlighted, in 60,000 random small blocks, at thresholds from 0 to 100.
- 2,400 blocks of Python and of odd Unicode, with up to 130 lines before editing, a `reach` from 1 to 2^56, and each option on and off. Nothing panicked. With `by_parts` off, the answers were those of the commit before its ticket, in about the same time.
- Real prose of up to 3,000 words, rewrapped and given a new word. Every line was paired.
- Up to 1,500 lines of Python or of Chinese characters, all indented, commented out or given carriage returns, with new lines among them.
- Time and memory on 300,000 blank lines, 100,000 flags, a letter with 300,000 accents, and minified text. The most was 12 s and 584 MB, for a line of 600 KB of digits and commas with `across_breaks`.
- README.md's example, in a new project, and its advice to use `tasks.isolated`, whose limits did stop a slow call.

The bugs came from tables with few different words, from numbers that move from line to line, and from a small `reach` with `across_breaks`.

### Bug 1: rows that were only indented are shown as edits of unrelated rows
Input: `compare(removed, added)`, on a table of digits, such as ratings or a tile map, that gains 100 rows at its top and is indented. Row i is the last ten decimal digits of the SHA-256 of i's decimal text, with commas between them, so row 0 is `7,4,0,2,5,9,5,3,0,5`.

    removed: rows 0 to 999
    added:   rows 1000 to 1099, and then rows 0 to 999, each after two spaces

- **Right answer:** 1,000 edits, each 100% alike, of old line i and new line i + 100. Only the indentation is highlighted. `reach: 100` gives that in 0.8 s. NOTES.md allows worse pairings beyond `reach`, but README.md says "Edits are still found beyond `reach`, if they leave some words whole", and only warns of many misses "if few words are left whole". Here every word is whole, and no line moved past another.
- **What it did:** only 65 rows were paired with themselves. Another 889 were paired with unrelated rows, so the reader sees thousands of changed values that never changed. Old line 500 is shown as `[3],[3],[7],[2],[1],0,[8,]5,[5],[4]`, and its partner, new line 565, as `[  8],[5],[2],[5],[4,3],0,5,[9],[7]`.
- **Neither option helps,** and other digits go the same way. In six of ten random tables, only 64 rows were right, and none of the ten was wholly right.
- **The other kinds are lost too,** with the same 100 new rows on top and no indentation:

| Each old row is | Option | Right pairings, of 1,000 |
|-|-|-:|
| left exactly as it was | | 65 |
| split after its fifth comma | | 65 |
| split there, and given a comma at its end | `across_breaks` | 3 |

The last of those also breaks NOTES.md's rule that "reworked lines that leave most words whole are still found". Without the new rows, all 1,000 are.

### Bug 2: renumbered constants are shown as renamed ones
Input: an enum whose values all go up by 100. No line is added, removed or moved. The names are `VERB_NOUN_STATE` in capitals, for each of the 400 choices below in order, with the state changing fastest.

    verbs:  read write open close create delete update list
    nouns:  user order invoice account session payment address product basket ticket
    states: failed denied expired missing pending

**With default options,** take the first 300 names. Old line i is `NAME = N, // 0xHEX`, where N is i + 1 and HEX is N in small letters. In new line i, N is i + 101.

- **Right answer:** 300 edits, each of a line with its own new form, 78% to 95% alike. `reach: 100` gives that, and by the package's own weights it's worth 665,353. Each edit leaves its name and signs whole, so README.md's words in bug 1 apply.
- **What it did:** not one line was paired with its own. It made 200 edits, worth 481,803, of lines that have the same number and different names, such as `[OP]E[N]_USER_FAILED = 101, // 0x65` and `[R]E[AD]_USER_FAILED = 101, // 0x65`. No number is highlighted, though the numbers are all that changed.

**With `by_parts`,** the comments aren't needed. Take all 400 names, in lines of just `NAME = N,`.

- **Right answer:** 400 edits, each of a line with its own new form, 90% to 98% alike. That's the answer with the option off, or with `reach: 1000`.
- **What it did:** 129 were right, and 221 were false renames, such as `[CREATE]_USER_FAILED = 2[0]1,` and `[CLOSE]_USER_FAILED = 2[5]1,`.

### Bug 3: with a small `reach`, a small block doesn't get the best pairings
This one is minor, since it needs a `reach` that's below the number of lines, and many blank lines.

Input: `compare(["x", "", "", "", "", "", "", "color"], ["colour", "", "", "", ""], reach: 3, across_breaks: true)`.

- **Right answer:** `color` is edited into `colo[u]r`, 90% alike, as it is with `reach: 4`. README.md says that with `across_breaks`, "the pairings are the best there are if neither side has more than 20 lines or `reach` words", and so does NOTES.md. This block has at most eight lines and two words a side.
- **What it did:** it paired four blank lines, and left both words unpaired. Of 20,000 random blocks within those limits, with a `reach` from 1 to 8, 564 got a clearly worse answer than with the default.

### For the owner to decide
- NOTES.md's "A large block may get worse pairings beyond `reach`" could be read to allow bug 2, and most of bug 1. They're listed as bugs because README.md promises more, and because the reader is shown changes that nobody made, with nothing in the `Comparison` to say that pairs were skipped. If they're acceptable, README.md should say so.
