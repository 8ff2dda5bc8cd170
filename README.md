# highlights
This is a Stet package for review screens, where a reader has to see what really changed in a block of text. You give it the lines that the block lost and the lines that it gained. It works out which old lines became which new ones, highlights the words or characters that differ in each pair, and notices lines that were only split or joined.

Here are five old lines and the seven that replaced them, with the highlights in brackets:

    added                                     | # Prices are in cents.
    edited    total = sum(prices)             | total = sum(prices)[ + tax]
    edited    colo[u]r = pick("[red]", theme) | color = pick("[green]", theme)
    removed   debug_dump(state)               |
    split     send(customer, receipt, total)  | send(customer,
    split                                     |      receipt, total)
    added                                     | audit.record(order)
    unchanged return total                    | return total

To print this and a few more examples, run `stet run demo/main.stet` in this folder.

## Using it
Add the package to your program with `stet add PATH/TO/THIS/FOLDER review/highlights`. That takes a minute or two, since Stet proves the package's guards. The package uses no files, network or clock.

Put this in your program's src/main.stet, and run it with `stet run`:

```stet
import review/highlights

fn main() {
  removed = "a red hat\nthe colour of it".lines()
  added = "something new\na blue hat\nthe color of it".lines()
  comparison = highlights.compare(removed, added, threshold: 50)

  for pairing in comparison.pairings {
    Console.print("line {pairing.removed.start} became line {pairing.added.start}")
  }

  for line in comparison.removed {
    var shown = ""
    for span in line.spans {
      shown.add(if span.is_highlighted { "[{span.text}]" } else { span.text })
    }

    Console.print(shown)
  }
}
```

It prints:

```text
line 0 became line 1
line 1 became line 2
a [red] hat
the colo[u]r of it
```

| Name | What it does |
|-|-|
| `compare(removed, added, threshold: 50, reach: 64, across_breaks: false, by_parts: false)` | It compares one block, and returns a `Comparison`. Lines that are less alike than the threshold stay unpaired. The threshold is a `Percent`, so check a user's number with `highlights.Percent.of(n)`. The other options are explained below. |
| `comparison.removed`, `.added` | These have a `Line` for each line that you gave, with its `spans`. An unpaired line is one plain span, and an empty line has none. |
| `comparison.pairings` | This lists the pairings from top to bottom. Each has `removed` and `added` ranges of lines (from 0, with `end` left out), a `similarity` and a `kind`. The kinds are `unchanged`, `edited`, `split`, `joined` and `rewrapped`, and with `across_breaks`, `reworked`. |
| `comparison.rows()` | It returns the rows of a side-by-side view. |
| `line.marked(open, close)` | It returns the line with markers around its highlights, such as a terminal's color codes. It escapes nothing. |
| `similarity(removed, added, reach: 64, by_parts: false)` | It says how alike two lines are, from 0 to 100. |

Two things can go wrong with large or unusual text. A block with more than 64 lines on both sides [can show unrelated lines as edits](#large-blocks), and some text [takes many seconds](#how-long-it-takes).

## What's proved
These rules hold for any text, threshold and reach, with or without `across_breaks` and `by_parts`. Most say that what's shown is true, and not that it's the best answer. Their terms are explained under [How it decides](#how-it-decides).

**Spans**
- Each line's spans join back into exactly that line, and never divide a character.
- No span is empty, and plain and highlighted ones alternate.
- A line that's in no pairing has no highlights, and nor has an `unchanged` one.
- No change is hidden: the two lines of an edit have the same plain characters, in the same order.

**Pairings**
- They never cross, and no line is in two of them.
- No pairing's `similarity` is below the threshold. For two single lines, that number is the share of their visible characters that the spans leave plain, rounded down.
- A pairing's `kind` fits the number of lines on each side. `unchanged` lines are equal, and `edited` ones aren't.
- Split, joined and rewrapped lines have the same whole words in the same order, and differ only in their breaks and in the spaces at the ends of lines. They count as 100% alike, and only spaces are highlighted in them.
- If either side has at most `reach` lines, two equal lines are never both left unpaired, unless pairing them would cross another pairing. Nor are two that the package measures as alike enough. That its measure finds all they have in common is only tested.
- In a block of any size, the pairings are worth at least as much as any others that don't cross, and that only pair a line with the one of the same number or with its only copy, apart from the spaces at their ends. Worth and likeness are as the package measures them. That it measures such a copy as 100% alike is only tested.

**Reworked lines**
- There are none without `across_breaks`. Each has at most 20 lines a side, and several on at least one.
- No change is hidden: what's left plain is the same on both sides, in the same order, apart from spaces where either side has a line break.
- Words never run together or come apart unseen: if two plain characters are side by side in one word, their partners are too, unless a highlighted visible character is between them. This is checked on every call, and runs that fail aren't paired. What's proved is that the check misses nothing and is never skipped.
- The `similarity` is the share of both runs' visible characters that the spans leave plain, rounded down.
- No line rides along: wherever the pairing is cut in two between lines, some plain visible character is parted from its partner. This is checked on every call, and runs that fail aren't paired. What's proved is that the check is right and is never skipped.

**Parts**
- With `by_parts`, a word is divided just where the three rules say, and without it no word is divided. This is proved of the step that reads a line. That `compare` and `similarity` pass your option to that step is only tested, and so is which characters count as capitals, small letters, digits and underscores.

**Rows**
- Given what `compare` returned, `rows` has every line once and in order. Only paired lines share a row, and it has their pairing's kind.

**Panics and loops**
- No call runs forever. How long it takes, and how much memory, isn't proved.
- No index, sum or conversion in the package's own code can fail. That doesn't cover the libraries that it calls, such as `diff` and `unicode`. `stet add` counts one such guard as unproved, but `stet prove` in this folder proves them all.
- It isn't proved that a call never panics. `stet add` counts five places where one could:
  - One stops a block that's too large to count in, which takes billions of different words, or 2^48 pairs to try.
  - One is inside the quick diff, `diff.items`, and another checks that its positions are in range and in order. It's only used beyond `reach` or with `across_breaks`.
  - Two are checks that only run with `across_breaks`: that lines keep their characters when they're read as one, and that no run is expected to keep more characters than it has.

The proofs take the claims of std and `unicode` as given, and trust `unicode` to say where each character ends. The claims themselves are at the top of `compare`, `similarity` and `rows` in highlights.stet, and those about parts are on `Scanner.scan` in core/scan.stet.

## What's only tested
The rest is tested on examples and generated blocks, and against a plain model in tests/model.tests.

**Finding the best answer**
- When every pair is tried, as many of an edit's visible characters are left plain as the rules for words allow, and the pairings are the best there are.
- Splits, joins, rewraps and reworked lines are found where they exist.
- Small changes are narrowed, and ties are settled, as this page and NOTES.md say.
- The right spaces are highlighted in edits, in reworked lines, and at the ends of splits, joins and rewraps.
- `similarity` gives two lines the number that their pairing has in a block.

**The options**
- With `across_breaks`, a small block's pairings are the best there are, and no block's are worse in total than without it. If reworked pairings gain nothing, the answer is the same as without it.
- Reworked runs keep as much as the rules for words allow, keep more together than if they were cut and compared again, and are never lines that were only split, joined or rewrapped.
- Runs are only refused for words that run together if one of their best matchings would hide that.
- With `by_parts`, parts are what's compared, in edits, reworked lines and `similarity`, and a small block's pairings are still the best there are.
- A block in which no word has more than one part gets the same answer with `by_parts` as without it.

**Large blocks**
- The right lines are paired in renumbered constants, in edits and renames after many new lines, and in tables of digits whose rows are indented, split or joined below new ones.
- Reworked lines that leave most words whole are found, among many unrelated lines and in a table of digits. This is tested on such blocks, and isn't promised for every one.
- Repeated lines are joined into one, or split from it, about as quickly as different ones. Large reworked blocks, and tables of long numbers and hashes, keep to the time limits in bench/checks/.
- The quick count that rules out two long numbers or hashes is never too low.

**Characters**
- The right characters count as letters, digits and underscores.
- Taking a line's characters one at a time gives the same ones as a single pass over it.
- `marked` puts its markers around the highlights.

## How it decides
- **A character** is what a reader sees as one, such as a letter with its accent, or a flag.
- **A word** is a run of letters, digits and underscores, or any other single visible character. In scripts without spaces, such as Chinese, each character is a word.
- **A change is narrowed** to characters if it keeps at least two thirds of the two words' characters.
- **Similarity** is the share of the two lines' visible characters that stays plain, as a whole percentage, rounded down. Spaces don't count toward it, but changed ones are highlighted.
- **The pairings** are those that are worth the most in total, without crossing. A pairing is worth the visible characters that it keeps on a side, times its similarity, plus 1, or plus 2 if it's unchanged.
- **Split, joined and rewrapped** lines have the same words in the same order, and differ only in their breaks and in the spaces at the ends of lines. They count as 100% alike, so no threshold rules them out. A line's end always ends a word, so a break may come or go at a space, beside a punctuation mark or sign, or between the characters of a script without spaces. If words ran together, or a long word or hash was wrapped in its middle, the lines are paired like any others.

The package knows no programming language, so a join can change what a program means. Code that's joined onto the end of a comment is still a join, and so is `a =` above `= b` becoming `a == b`.

## Following an edit across line breaks
`compare(removed, added, across_breaks: true)` can also pair lines that were both broken differently and edited, such as a call that's split and gains a comma, or a paragraph that's edited and rewrapped. Their kind is `reworked`, and `rows` lays them out as it does a split. This call is paired with the option, and left unpaired without it:

    reworked  post(customer, receipt, total)  | post(
    reworked                                  |     customer,
    reworked                                  |     receipt[s],
    reworked                                  |     total[,]
    reworked                                  | )

- **Which lines.** A run of old lines is paired with a run of new ones. Each has at most 20 lines, and at least one has several. Lines that were only split, joined or rewrapped keep their kind, at any length.
- **Highlights.** Each run is read as one long line, and the two are compared as an edit's lines are. A line's end still ends a word. A break, with the spaces around it, matches whatever spaces the other side has there, or none.
- **Similarity** is the share of both runs' visible characters that stays plain, and the threshold applies to the runs as a whole.
- **No line rides along.** The runs have to keep more together than they would if they were cut anywhere between lines. So neighboring edits stay separate, and a blank or wholly new line may be inside a run but not at its end.
- **No words run together unseen.** Lines aren't reworked if two characters that are side by side in one word would both be left plain, while only spaces and breaks part their partners. That goes for either side, and can only happen with `by_parts`. A break beside a punctuation mark or sign is free.
- **Choosing.** A reworked pairing is weighed like any other. Of two that are equally good, the earlier wins, and then the shorter. If they gain nothing, the answer is the one without the option.

A comment marker that moved is highlighted like any other word, since the package knows no programming language. So when a comment is rewrapped, the `#` that starts each later line is usually highlighted:

    # Pick the colo[u]r of the | # Pick the
    [# ]button first.          | [# ]color of the button first.

## Comparing names part by part
`compare(removed, added, by_parts: true)` shows a rename by the parts of the name that changed. It works with `across_breaks`, and `similarity` takes it too.

    Without by_parts:
    removed   getUserName(userId)             |
    added                                     | getAccountName(accountId)
    edited    max_[r]et[ry]_count = 100       | max_[att]e[mp]t_count = 100

    With by_parts:
    edited    get[User]Name([user]Id)         | get[Account]Name([account]Id)
    edited    max_[retry]_count = 100         | max_[attempt]_count = 100

A word is divided like this, and in no other way:

- Each underscore is a part to itself.
- A capital starts a part if it follows a small letter or a digit.
- A capital also starts a part if it follows a capital and comes before a small letter.

So `parseHTTPResponse` is `parse`, `HTTP` and `Response`, `utf8Decode` is `utf8` and `Decode`, and `sha256` is one part. Capitals and small letters are those of any script.

Lines are then compared part by part wherever this page says that they're compared word by word. A changed part is narrowed to characters if it keeps two thirds of the two parts' characters, and case still matters. `reach` counts parts, and so do the limits in words below. A block in which no word has more than one part gets the same answer as without the option.

**One part is never matched with two,** so a name that's only divided differently can look less alike. `login(user)` and `log_in(user)` are 95% alike without the option. With it they're 78%, and are shown as `log[in](user)` and `log[_in](user)`.

Split, joined and rewrapped lines still need the same whole words, so `getUser` above `Name` isn't joined into `getUserName`. Nor are those lines reworked with `across_breaks`, since that would hide the change. They're paired like any others, which here shows `getUser[Name]`, and the lines around them can still be reworked.

## Large blocks
If either side has at most `reach` lines, which is 64 unless you say otherwise, every old line is tried with every new one. With `across_breaks`, the pairings are the best there are if neither side has more than 20 lines, `reach` lines or `reach` words.

A larger block has too many pairs to try. So the package guesses roughly where each line went, from a quick diff and from text that occurs only once on each side, and tries the lines within about `reach` of there. Very long lines and words are compared near a quick diff too, which can highlight more than it has to. Reworked lines always get a `reach` of at least 64.

The rules under "What's proved" still hold, but this is all that's promised of how good the pairings are:

- They're worth at least as much in total as pairing each old line with the new line of the same number, wherever those two are alike enough.
- They're worth at least as much as the best pairing, without crossing, of the lines that occur exactly once on each side, if the spaces at their ends are ignored.
- With `across_breaks`, they're never worth less than without it.

**Otherwise a large block can miss pairings, and can show unrelated lines as edits of each other** if they're as alike as the threshold. Nothing in the answer says so. When 600 lines of one word are all respelled, and one unchanged line moves from above them to below, only 127 are paired. A `reach` as large as the block tries every pair.

## How long it takes
Time usually grows about in proportion to the text. These times are for one core, and a busy machine can take twice as long:

| Block | Time | With `across_breaks` |
|-|-:|-:|
| An ordinary block of seven lines | 0.02 ms | 0.05 ms |
| 1,000 lines of ten words, or 60 KB a side | 0.1 s | 0.5 s |
| 10,000 such lines, or 600 KB a side | 1 to 1.5 s | 5 to 8 s |
| 600 KB a side of 200-word lines, or of tables of decimals or digits | 5 to 15 s | 12 to 70 s |

With `by_parts`, time goes by the number of parts, so text that's full of names takes two to five times as long, and mixed-case hashes or long rows of underscores take far longer. Without `across_breaks`, a smaller `reach` is faster.

**There's no limit on a call's work, and some text takes far longer than its size suggests.** Each of these takes from 3 to 30 seconds for 200 KB a side or less:

- Tens of thousands of repeated or blank lines are slow if a long join could start at any of them.
- Long words of only a few different characters are slow, and so are numbers of over 256 digits.
- With `across_breaks`, so are thousands of lines of the same few words.
- With both options, so is rewrapped prose in which words often run together.

Generated data can cause that by accident. So if anyone can write the text, call `compare` inside `tasks.isolated`, with limits on its CPU time and memory. [bench/README.md](bench/README.md) has the full tables of times.

## Working on the package
NOTES.md lists the rules that a change has to keep. To check one, run `stet prove --thorough` and then `stet test --thorough --scripts`.

| Where | What's there |
|-|-|
| highlights.stet | It has the public functions and their claims. promises.stet and core/guarantees.stet define the words that those claims use. |
| core/search.stet | Start here to see how lines are paired. candidates.stet makes the possible pairings, and choosing.stet takes the best. |
| core/edits.stet | It compares two lines, which scan.stet has divided into characters and tokens. |
| core/rework/ | It estimates, picks and marks reworked lines. |
| core/guess/ | It guesses where to look in a large block. The top of guesses.stet says how. |
| tests/ | It has examples by topic, the properties in rules.tests, and their shared helpers in support/. |
