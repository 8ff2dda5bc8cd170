# Notes

## Open questions
- Should "reworked lines that leave most words whole are still found" stay a promise for large blocks? It was one, but a guess can't always keep it, and the owner has since said that README.md should give exactly what's promised beyond `reach`. So it's now something that's tried and tested, and not promised.

## Rules that always hold
1. The spans of a line join back into exactly that line.
2. A span never divides a character.
3. Pairings never cross, and no line is in two of them.
4. Lines less alike than my threshold stay unpaired.
5. No change is hidden: what's left plain in an edited line is the same, in the same order, as what's left plain in its partner.
6. Lines are called split or joined only if nothing changed but the line breaks and the spaces at the ends of lines.
7. Lines that are called split, joined or rewrapped have the same words, in the same order, on both sides. These are whole words, even with `by_parts`.
8. No change is hidden in reworked lines. What's left plain is the same on both sides, in the same order, apart from spaces where either side has a line break.
9. A reworked pairing takes in no line that it doesn't need. Wherever it's cut in two between lines, some plain visible character is parted from its partner.
10. A reworked pairing's similarity is the share that the reader sees plain, and is never below my threshold.
11. With `by_parts`, a similarity is still the share that the reader sees plain.
12. A block in which no word has more than one part gets the same answer with `by_parts` as without it.
13. In a block of any size, the pairings are worth at least as much in total as pairing each old line with the new line of the same number, wherever those two are alike enough.
14. They're also worth at least as much as the best pairing, without crossing, of the lines that occur exactly once on each side, if the spaces at their ends are ignored.
15. Words never run together or come apart in reworked lines without a highlight at that place. If two characters are side by side in one word, and only spaces and breaks part their partners, they're never both left plain.

## Other rules
The owner has settled these:
- A character is what a reader sees as one (a grapheme), so an accent stays with its letter and a flag stays whole.
- Two lines' likeness is the share of their visible characters that would be left plain, as a whole percentage, rounded down. Spaces don't count, so shared indentation can't make two lines alike.
- An unpaired line isn't highlighted. It's one plain span.
- Beyond `reach`, pairing is partly a guess. Rules 13 and 14 hold there, but a large block may otherwise get worse pairings, and show unrelated lines as edits.
- There's no limit on a call's work. README.md gives whatever stays slow, with true times.
- The package knows no programming language, so a join that changes a program's meaning is still a join.
- A long word or hash that's wrapped in its middle isn't a split.
- Lines that were split and also edited are never "only split". With `across_breaks` they're reworked, and without it they're paired like any others.
- A reworked pairing has at most 20 lines a side, and several on at least one. Lines that were only split, joined or rewrapped keep their kind, at any length.
- Its runs keep more visible characters together than if they were cut anywhere between lines.
- It's weighed like any other pairing. Of two that are equally good, the earlier wins, and then the shorter. If reworked pairings gain nothing, the answer is the one without `across_breaks`.
- With at most 20 lines, `reach` lines and `reach` words a side, the pairings are the best there are. In a larger block they're never worse in total than without `across_breaks`, and reworked lines that leave most words whole are still looked for.
- With the default `reach`, 600 lines of 50 decimals that each change in their last digit take under 30 s, and 3,000 lines of 10 take under 15 s.
- With `by_parts`, each underscore is a part to itself. A capital starts a part if it follows a small letter or a digit, or if it follows a capital and comes before a small letter. Nothing else divides a word, and the letters may be of any script.
- Lines are then compared part by part wherever they'd be compared word by word, so parts are what's narrowed to characters, and what `reach` counts.
- One part is never matched with two, so a name that's only divided differently can look less alike with `by_parts`.

The package also keeps to these:
- A split, join or rewrap counts as 100% alike, so no threshold rules it out. The threshold applies to its lines together, and not to each piece.
- A split may have blank lines inside it, but not at its ends.
- In a split, join or rewrap, only a change to the first line's indentation or the last line's trailing spaces is highlighted.
- Two blank lines are 100% alike, and so are lines that differ only in the spaces between their words.
- Lines exactly as alike as the threshold can be paired.
- Of two equally good partners, the earlier is chosen, but an exact copy beats one with other spacing.
- If two equally good pairings would cross, the one with the earlier old line is made.
- Lines whose highlights would break rule 15 aren't reworked, though fewer of them may be. That goes for a space between two parts as well as a break. Where words can be matched in several equally good ways, only the way that's shown counts.
- The shorter of two reworked pairings is the one with fewer lines in all, and then the one with fewer old lines. One that's only as good as an edit, split, join or rewrap that starts at the same lines loses to it.
- A break at either end of a change matches the other side's spaces at that end, as a space would in an edit. So `a x b` against `a` above `b` is `a [x ]b`.
- The spaces inside a changed phrase are highlighted with it.
- Text is compared as it's written: case matters, and é differs from e with a combining accent.
- A character is a capital, a small letter, a digit or an underscore by its first code point, so accents make no difference to a name's parts. A title-case letter such as ǅ is a capital, and a digit may be of any script.
- A letter that has no case, as in Hebrew or Korean, is neither a capital nor a small letter, so a capital after it starts no part.
- A line ending that's left in a line is treated as a space.
- An empty line has no spans, no span is empty, and plain and highlighted spans alternate.
