# Notes

## Open questions
SPEC.md leaves these open. Each has the answer that the package gives today.
- **What is a character?** What a reader sees as one (a grapheme), so an accent stays with its letter and a flag stays whole.
- **How alike are two lines?** The share of their visible characters that would be left plain, as a whole percentage, rounded down. Spaces don't count, so shared indentation can't make two lines alike.
- **Is an unpaired line highlighted?** No. There's nothing to compare it with, so it's one plain span.
- **Is a line that was split and also edited still "only split"?** No, not even for a trailing comma or a repeated comment marker. Its pieces are paired like any other lines.

## Rules that always hold
1. The spans of a line join back into exactly that line.
2. A span never divides a character.
3. Pairings never cross, and no line is in two of them.
4. Lines less alike than my threshold stay unpaired.
5. No change is hidden: what's left plain in an edited line is the same, in the same order, as what's left plain in its partner.
6. Lines are called split or joined only if nothing changed but the line breaks and the spaces at the ends of lines.
