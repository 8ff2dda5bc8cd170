# Reviews

## 2027-01-07, at 3b66735
Two bugs, both in large blocks. None was found in small ones.

### What was tried
All of it went through a built caller, which isn't committed.
- The ticket's seven cases, and names in several scripts, with accents, odd digits and odd spaces.
- 24,000 random blocks of up to seven lines, with each option on and off, against a separate model written from the rules. They had many ties, and emoji, flags, stray accents and carriage returns at their breaks. The pairings, kinds and similarities all agreed, and nothing panicked.
- 1,280 blocks made from real Python, by indenting, renaming, splitting or commenting out known lines among unrelated ones.
- The times of 24 shapes of data at 60 KB a side, such as CSV, hashes, DNA, base64 and tables of repeated rows.
- `stet add`, which counts five panics and one unproved guard, as README.md says.

### Bug 1: a reworked call with every word whole isn't found in a large block
Input: `compare(removed, added, across_breaks: true)`, with N from 1 to 70.

    removed, 72 lines:
      for i in range(0, n, 2):
      previous_N = previous(previous, previous)        (70 lines)
      schedule_delivery(customer_address, delivery_window, insurance_amount)

    added, 76 lines:
      schedule_delivery(
          customer_address,
          delivery_window,
          insurance_amount,
      )
      waylaying_N = waylaying(waylaying, waylaying)    (70 lines)
      for i in range(0, n, 2):

- **Right answer:** old line 71 is reworked into new lines 0 to 4, 99% alike. NOTES.md says that in a larger block "reworked lines that leave most words whole are still found", and so does README.md. The call keeps 68 characters, and the `for` line, which would cross it, only 19.
- **What it did:** it returned no pairings at all. The call is found if the two `for` lines are taken out, or with `reach: 1000`, or with `by_parts`.
- **It happens in real code,** with `by_parts` on or off. Calls were split like this one, with 70 to 200 lines of Python's standard library above the old ones, and as many others below the new ones. In 118 of 1,000 such blocks, the answer was worth less than pairing just the calls. In one, the call lost to two blank lines and two chance edits. All 118 got better answers with `reach: 2000`.

### Bug 2: a table of decimal numbers takes minutes, and README.md doesn't say so
Input: `compare(removed, added)`, on a CSV file whose numbers changed in their last digit, as when a calculation is run again. There are 600 lines of 50 numbers, or 555 KB a side. Counting both from 0, number j of old line i is `sin(50 * i + j)` to 15 places. In the new line, each number's last digit is one higher, and 9 becomes 0.

- **Right answer:** 600 edits, in seconds. With `reach: 2`, the very same pairings and spans take 0.8 s. There's no limit on a call's work, but NOTES.md says that README.md "gives whatever stays slow, with true times". It has no row for numbers, and its nearest, "Lines of 200 words", says 12 to 18 s for this much text.
- **What it did:** it gave the right pairings after 163 s.
- **Others like it,** with default options, unrelated sides and two running at once:

| Block | Size a side | Time | README.md's nearest row |
|-|-:|-:|-|
| 3,000 lines of 10 such numbers | 555 KB | 96 s | Lines of 10 words, unrelated: 1.9 s |
| 300 of those lines | 55 KB | 8 s | The same: 0.2 s |
| 60 lines of 15 SHA-256 hashes in hex | 59 KB | 27 s | Lines of random hashes: 2.5 s |

### Known gaps that could hurt, for the owner to decide
- With `by_parts` and `across_breaks`, words that run together are 100% alike, with nothing highlighted: `return` above `Value` against `returnValue`, or `x = new` above `Foo()` against `x = newFoo()`. That's NOTES.md's open question, but here a keyword is swallowed, and the code means something else. With both options off, the first is `return[Value]`.
- `// Pay now.` above `pay()`, against `// Pay now. pay()`, is a join with no highlight, though the call is now commented out. The owner has settled this.
- Beyond `reach`, even an exact copy can be missed. Take bug 1's block without its `for` lines, and leave the call on one line in both sides. Nothing is paired, with `across_breaks` or without it, though the call is found with that option when it's split. README.md allows a miss, but also says that edits which leave some words whole are still found.
