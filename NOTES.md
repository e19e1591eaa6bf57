# Notes

## Open questions about the spec
- **Which fold?** The spec says "folded and stapled" and "nesting". Each sheet is folded once, so it
  carries four pages. There is no quarter-fold or one-sheet cut zine.
- **What if a contributor's private name is in the text of a piece,** as in a signed story? The spec
  says that only the byline is printed, so the zine is refused until the editor deals with it.
- **Do fillers go in the contents list?** They don't: they come and go as the page count changes.

## Rules that must always hold
1. Folding and nesting the sheets gives every page once, upright and in order.
2. A spread always lands on facing pages.
3. A stanza that fits on one page is never split.
4. Only each contributor's chosen byline is printed.
5. Every word of every listed piece is printed, in order, and inside the margins.
6. The contents list gives the page on which each piece really starts.
7. The output folder holds one whole edition, with no sheet left from an earlier one, and none of
   my own files is overwritten.
