# Notes

## Rules that always hold
These hold with or without `across_breaks` and `by_parts`.

1. The spans of a line join back into exactly that line, and never divide a character.
2. Pairings never cross, and no line is in two of them.
3. A pairing's similarity is the share of its visible characters that the reader sees plain, and is never below the threshold.
4. No change is hidden. What's left plain in edited or reworked lines is the same on both sides, in the same order, apart from spaces where either side has a line break.
5. Lines are called split, joined or rewrapped only if they have the same whole words in the same order, and nothing changed but the line breaks and the spaces at the ends of lines.
6. A reworked pairing takes in no line that it doesn't need. Wherever it's cut in two between lines, some plain visible character is parted from its partner.
7. Words never run together or come apart in reworked lines without a highlight at that place. If two characters are side by side in one word, and only spaces and breaks part their partners, they're never both left plain.
8. A block in which no word has more than one part gets the same answer with `by_parts` as without it.
9. In a block of any size, the pairings are worth at least as much in total as each of these:
   - Pairing each old line with the new line of the same number, wherever those two are alike enough.
   - The best pairing, without crossing, of the lines that occur exactly once on each side, if the spaces at their ends are ignored.

## Other rules
**Text**
- Text is compared as it's written: case matters, and é differs from e with a combining accent.
- A line ending that's left in a line is treated as a space.
- The spaces inside a changed phrase are highlighted with it.
- Two blank lines are 100% alike, and so are lines that differ only in the spaces between their words.

**Ties**
- Lines exactly as alike as the threshold can be paired.
- Of two equally good partners, the earlier is chosen, but an exact copy beats one with other spacing.
- If two equally good pairings would cross, the one with the earlier old line is made.
- The shorter of two reworked pairings is the one with fewer lines in all, and then the one with fewer old lines. One that's only as good as an edit, split, join or rewrap that starts at the same lines loses to it.

**Line breaks**
- A split, join or rewrap may have blank lines inside it, but not at its ends. Only a change to its first line's indentation or its last line's trailing spaces is highlighted.
- Lines that were split and also edited are never "only split". Without `across_breaks`, they're paired like any others.
- In reworked lines, a break at either end of a change matches the other side's spaces at that end, as a space would in an edit. So `a x b` against `a` above `b` is `a [x ]b`.
- Lines whose highlights would break rule 7 aren't reworked, though fewer of them may be. That goes for a space between two parts as well as a break. Where words can be matched in several equally good ways, only the way that's shown counts.

**Parts of names**
- A character is a capital, a small letter, a digit or an underscore by its first code point, so accents make no difference to a name's parts. A title-case letter such as ǅ is a capital, and a digit may be of any script.
- A letter that has no case, as in Hebrew or Korean, is neither a capital nor a small letter, so a capital after it starts no part.

**Time**
- With the default `reach`, 600 lines of 50 decimals that each change in their last digit take under 30 s, and 3,000 lines of 10 take under 15 s.
- Any text that's known to be slow is listed, with its true time, in bench/README.md, and README.md warns of it.
