# Notes

## Rules that must always hold
1. Folding and nesting the sheets gives every page once, upright and in order.
2. A spread always lands on facing pages.
3. A stanza that fits on one page is never split, even to make room for a "continued" row. Spaces
   that can't be seen at the end of a line of verse never change the pages.
4. Every word of every listed piece is printed, in order, and inside the margins.
5. The contents list gives the page on which each piece's title really is.
6. Nothing on a shared page overlaps, and sharing never splits a picture, or a poem that fits on one
   page. Spreads, pictures with no `height`, fillers, the covers and the contents share with nothing.
7. A "continued" row names the piece that goes on below it, and is never on that piece's first page.
   A page has one, or leaves room for one, only with `mark-continued: yes`.
8. Only each contributor's chosen byline is printed.
9. In a script with spaces, a byline makes its owner's name or contact public only by having it as
   whole words. Case, accents and styled letters don't matter, so `ᴅᴏɴ` has Don, but vowel signs do:
   राजू (Raju) doesn't have राज (Raj). A sign such as ™ or ² parts words, and an invisible character
   doesn't, apart from the unassigned U+2065. An apostrophe parts them only before a final s, or after
   a first letter if that's no contraction, so "Don'll", "I'm" and "Ra'ed" are each one word.
10. If a part of a private name is printed as a word, outside its owner's byline, the editor is told
    where. That warning changes nothing in OUT.
11. No message or warning repeats a private detail, a part of one, or a refused note. A file's name
    is given as listed.
12. The output folder holds one whole edition, with no sheet left from an earlier one, and none of
    the editor's files that were there when the run began is overwritten.

## Other rules

### The list
- A zine needs at least one piece that isn't a filler. A piece with no `by` has no byline.
- `yes` and `no` may have capitals, as `sheet` and `flip` may.
- `new-page` is allowed on a spread or a filler, and without `share-pages`, but changes nothing there.
- A `height` is just digits: `60mm` and `+60` are mistakes. It works on a spread or a filler too. One
  that's too great is refused at the picture's heading, however many digits it has, and even on a
  filler that isn't used.
- A spread or a filler that's too long, or a cover or a caption that doesn't fit, is refused.
- An empty contribution is refused, and so are control characters and text-direction marks.
- On a contributor's line, any kind of space before a `#` makes a note. So does a value that begins
  with `#` and a space, but `byline: #tempest` is fine.

### Pages
- Each sheet is folded once, so it carries four pages.
- Page 1 is the front cover, the contents start on page 2, and the last page is the back cover.
  Covers and blank pages have no page number.
- Spare pages fall just before a spread, or just before the back cover. Fillers never add a sheet,
  and stay out of the contents list.
- A stanza is measured after wrapping. If it fits on a page but not under its title, the title stays
  on a page alone. A stanza that's taller than a page is split.
- A "continued" row has the title as its heading prints it, so a run of spaces counts as one. A page
  that follows a title on its own, or that has the rest of a very long heading, gets the row too.
- A frame is as wide as the text, or on a spread runs from the left page's text to the right page's.
- A text spread that fits on its left page gets a picture space on its right. That isn't a listed
  picture, so the instructions give its frame no title.

### Text
- A line of verse that's too wide continues on indented lines. A word that's wider than the page is
  broken with no hyphen. Tab stops in verse are four columns apart.
- A line of only spaces and invisible characters is blank. Several in a row count as one.
- A space is any character that Unicode calls white space. A zero-width space or an empty braille cell
  isn't one, so no row ends at it, but spaces are dropped from before it at the end of a line of verse.
- Inside a row, spaces other than plain ones are printed as typed. So is an indent of them, unless it
  would have a row to itself, or cut a word that fits without it. Then it's dropped.
- A story's limit of 100 characters counts Unicode's characters, and not bytes or columns. So a wide
  one counts once, and a vowel sign or a separately typed accent counts too.
- Each line of text on a sheet asks for its own spacing to be kept, as the drawing's root does.

### The search for private details
- A whole detail is matched as whole words, ignoring case, accents, spacing and punctuation, so even
  "is a" is refused for `name: Isa`. In a script with no spaces, such as Chinese or Thai, it's matched
  anywhere. A match may begin or end at a vowel sign, as in Hindi or Bengali, or beside a filled
  letter, so "Don🅰" is Don. It doesn't borrow the end of a contraction: "can't. I'm" isn't Tim.
- A part of a name isn't found across a space or punctuation, but is across an apostrophe or an
  invisible character. "O'Neill" has the parts Neill and ONeill, and "Marlowe-Singh" has Marlowe and
  Singh. "We'll" isn't Well. In a script with no spaces, a part is what the `name` has between its
  spaces, and it's found anywhere.
- A word of a byline is never taken for its owner's name or contact, unless that detail spells it, as
  Mary Jane Wu spells "MaryJane". It's still taken for another member's.
- An e-mail address's letters may be of any script, and an invisible character doesn't end it. A
  handle such as `@canalkid` isn't an address, so it's guarded only as its whole line.
- Only a letter ends a run of digits: a line break or a symbol doesn't. Digits of any script count.
- Fillers and bylines are searched even if they aren't used. The program's own words, "Contents" and
  "(continued)", aren't.

### Messages
- The refusal of a story or a poem gives its file, and the line on which the first match begins. That
  of a title or a caption gives the piece's heading, and that of a cover says "the cover".
- Warnings are in order of the name's line, then zine.txt, then the other files as they're first
  listed. A file that's listed twice under one name is warned of once. So is a title, however many
  pages repeat it.
- A message about a wrong id or key has "..." in its place if it contains a word of any `name` or
  `contact` line.

### Files
- A `file` has to be inside the issue's folder, and can't be a link that leaves it.
- OUT's parent has to exist, and OUT can't be a link, `.`, or another user's or group's folder.
- A run tells that a file in OUT was added or edited from the checksums in OUT/.made-by-zine. A file
  manager's .DS_Store or Thumbs.db doesn't count.
