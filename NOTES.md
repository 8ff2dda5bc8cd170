# Notes

## Open questions
SPEC.md leaves this open. It has the answer that the package gives today.
- **Is a line that was split and also edited still "only split"?** No, not even for a trailing comma or a repeated comment marker. Its pieces are paired like any other lines, so a call that's spread over many lines and gains a comma may not be paired at all.

## Rules that always hold
1. The spans of a line join back into exactly that line.
2. A span never divides a character.
3. Pairings never cross, and no line is in two of them.
4. Lines less alike than my threshold stay unpaired.
5. No change is hidden: what's left plain in an edited line is the same, in the same order, as what's left plain in its partner.
6. Lines are called split or joined only if nothing changed but the line breaks and the spaces at the ends of lines.
7. Lines that are called split, joined or rewrapped have the same words, in the same order, on both sides.

## Other rules
The owner has settled these:
- A character is what a reader sees as one (a grapheme), so an accent stays with its letter and a flag stays whole.
- Two lines' likeness is the share of their visible characters that would be left plain, as a whole percentage, rounded down. Spaces don't count, so shared indentation can't make two lines alike.
- An unpaired line isn't highlighted. It's one plain span.
- A large block may get worse pairings beyond `reach`.
- There's no limit on a call's work. README.md gives whatever stays slow, with true times.
- The package knows no programming language, so a join that changes a program's meaning is still a join.
- A long word or hash that's wrapped in its middle isn't a split.

The package also keeps to these:
- A split, join or rewrap counts as 100% alike, so no threshold rules it out. The threshold applies to its lines together, and not to each piece.
- A split may have blank lines inside it, but not at its ends.
- In a split, join or rewrap, only a change to the first line's indentation or the last line's trailing spaces is highlighted.
- Two blank lines are 100% alike, and so are lines that differ only in the spaces between their words.
- Lines exactly as alike as the threshold can be paired.
- Of two equally good partners, the earlier is chosen, but an exact copy beats one with other spacing.
- If two equally good pairings would cross, the one with the earlier old line is made.
- The spaces inside a changed phrase are highlighted with it.
- Text is compared as it's written: case matters, and é differs from e with a combining accent.
- A line ending that's left in a line is treated as a space.
- An empty line has no spans, no span is empty, and plain and highlighted spans alternate.
