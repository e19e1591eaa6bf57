# Reviews

Bugs 1, 5, 6 and 7 below have since been fixed. So have two gaps: an e-mail address that shares its
`contact` line, and a story with a line for each paragraph. The owner has accepted that a page that one
stanza fills has no "continued" row. The rest still stand.

## 2027-01-07, at 54541f2

Tried on the built program, with nothing found:
- 1,500 random zines, across the sheets, type sizes and flips, with and without sharing and
  "continued" rows, and with stanzas of about a page's height. The sheets' text and the contents'
  page numbers matched a separate model of the layout, and the reading copy matched the sheets.
- 1,500 lists of odd Unicode, and markup, CR LF, byte-order marks and files that aren't UTF-8. Nothing
  panicked, and each sheet was well-formed XML.
- A 6 MB story, a 3 MB word and 10,000 pieces. Each took under a second.
- OUT inside ISSUE and around it, links, edited and added files, eight runs at once, and a run that
  was killed while it wrote.

No sheet was drawn by a browser or printed. The bugs came from trying names in several scripts, slips
in the list and ways to write a path.

### Bugs, worst first

Each case changes only what it names in this list, and in the story `s.txt`:

    title: Z
    sheet: A4
    flip: short edge
    [contributor a]
    byline: Tempest
    name: Don
    [story]
    title: T
    by: a
    file: s.txt

**1. A private name is printed with no warning if a longer word in its owner's byline begins with
it.** That happens before an apostrophe, or before a vowel sign in Hindi or Bengali.

| `byline` | `name` | s.txt | The right answer |
|-|-|-|-|
| अमिता (Amita) | अमित (Amit) | मेरा नाम अमित था ("My name was Amit") | Refuse |
| अमिता | अमित शर्मा | मेरा नाम अमित था | Warn of line 1 |
| অমিতা | অমিত | ইতি, অমিত | Refuse |
| Don't Tell Mum | Don | Love, Don | Refuse |
| Don't Tell Mum | Don Whitlock | Love, Don | Warn of line 1 |
| Can’t Even | Can Yilmaz | Love, Can | Warn of line 1 |

The words in brackets are translations, and not part of the input.

- Why: a name stays private unless the byline has it "word for word" (NOTES.md), and rule 8 promises a
  warning of each part. Someone who now signs as Amita hasn't agreed to be named as Amit. In Latin
  letters the first case is refused, and with `byline: Never Tell Mum` both of Don's are caught.
- What it did: each case exits with 0, says only `4 pages on 1 sheet`, and prints the name on page 3,
  under its owner's byline.

**2. An everyday word is taken for a private name, and a good zine is refused.**
- Input: `name: Don`, and the story `I don't know.` Or `name: मनु` (Manu), and `मैंने देखा` ("I saw"),
  whose first word has other vowels.
- The right answer: write the edition, with no warning. Details are matched as whole words
  (NOTES.md), and neither story has the name. This isn't the match across a space that the owner chose.
- What it did: exit 1, with `zine.txt:7: s.txt, line 1: this text would print the private detail on
  line 6`. The editor has to reword the story or give up guarding the name. With `name: Don Whitlock`
  a line with "don't" is warned of, as is one with "won't" for `name: Ji-won Park`, so a real
  signature is hard to pick out.

**3. A message can repeat a private phone number** (minor).
- Input: `contact: 07700900123`, and `by: +447700900123` by mistake.
- The right answer: `there's no [contributor ...]`. Rule 10 keeps any part of a private detail out of
  a message, and the search itself takes those for the same number.
- What it did: `there's no [contributor +447700900123]`.

**4. `file: ./s.txt` is refused for a reason that isn't true** (minor).
- The right answer: read the file, since it's inside the issue's folder, which is all that NOTES.md
  asks.
- What it did: exit 1, with `'file' has to be inside the issue's folder, as in poems/rain.txt`.

### Gaps, for the owner to decide

Each was seen, and follows from a rule in README.md or NOTES.md. In all of them the program exits
with 0 and gives no warning.

- **A byline in a script with no spaces gives away any name that's inside it.** With `byline: 明子`
  (Akiko) and `name: 明` (Akira), a story signed "明 より" is printed. So is 민수 with `byline: 민수진`.
  The harm is that of bug 1, but the notes do say that such names are matched anywhere.
- **A note in a byline is printed, unless it has a space and then `#`.** With `name: Sam Okafor`, both
  `byline: Tempest (really Sam Okafor)` and `byline: Tempest# really Sam Okafor` go out whole. The
  name then counts as public, so a story that's signed with it goes out too.
- **A note after a title is printed,** even with a space and `#`, as in `title: T # ask her first`.
- **A `contact` with two things on its line may guard neither.** `contact: sam@example.org (work)` and
  `contact: sam@example.org, 07700 900123` both let "sam@example.org" through. README.md warns of
  this only for phone numbers.
- **A name inside a longer word isn't found.** "@samiraokafor92", "#LoveSamira" and "the Okafors" are
  printed despite `name: Samira Okafor`. So is the given name 小明, despite `name: 王小明`.
- **A page that one stanza fills has no "continued" row.** On A4 at 10 points, a poem of one 38-line
  stanza leaves its title alone on page 3, and nothing on page 4 names it. This is the open question
  in NOTES.md.

The owner has already accepted these, and they're still so:
- A byline may have a private phone number, another member's e-mail address, or "samokafor_fan".
- `contact: 07700 900123 (6pm)` and `contact: 07700 900123, 12 Canal Street` don't stop that number.
- A file that's saved into OUT while a run is writing is deleted.

## 2027-01-07, at fea4453

A second review of the same code, so the bugs and gaps above still stand.

Tried on the built program, with nothing found:
- 2,000 random zines with pictures, spreads and fillers. In the SVG files, the text was inside the
  margins, nothing overlapped, and a spread's halves met. The instructions' frame sizes and the
  summary's blank pages, unused fillers and shared pages matched the sheets. In 115 refusals, the
  greatest `height` that was offered fitted, and a millimetre more didn't.
- Odd file names, many ways to write ISSUE and OUT, a copied OUT, one with a sheet or its checksums
  missing, files cut short, and a word processor's control characters.
- 5,000 contributors, a million digits, a million Thai characters and 200,000 flags. Each took under
  a second.

There's no browser here, so still no sheet has been drawn or printed. The bugs came from text as it's
pasted from a web page or a social profile, and from indented verse.

### Bugs, worst first

Each case changes only what it names in the first review's list, which has `name: Don`, and in `s.txt`.
The numbers go on from that review's.

**5. A private name in small capitals, or in filled circles or squares, is printed with no warning.**
- Input: the story `Love, ᴅᴏɴ` (U+1D05, U+1D0F, U+0274), or `Love, 🅓🅞🅝`, or `Love, 🅳🅾🅽`. People
  style their names like this in profiles and signatures.
- The right answer: refuse, or with `name: Don Whitlock`, warn of line 1. It's the listed name, spelled
  the same, and anyone can read it. The program does just that for Ⓓⓞⓝ, 🄳🄾🄽, 𝓓𝓸𝓷 and Ｄｏｎ.
- What it did: exit 0, said only `4 pages on 1 sheet`, and put the name on page 3 under its owner's
  byline. `contact: don@example.org` doesn't stop `ᴅᴏɴ@ᴇxᴀᴍᴘʟᴇ.ᴏʀɢ` either.

**6. Short words are cut in two if the spaces between them aren't plain ones.**
- Input: the story `I walked past the door three times before I went in and the first time I was
  early.`, on one line, with a no-break space (U+00A0) for each space, as some web editors save it. Em
  spaces (U+2003) and thin spaces (U+2009) do the same, though a line may break at those.
- The right answer: end the row between two words. NOTES.md breaks a word that's wider than the page,
  and none here has more than six letters.
- What it did: exit 0, with no warning. The file looks ordinary, so the editor can't see why.

      I walked past the door three times before I went in and th
      e first time I was early.

**7. A no-break space at the end of a line of verse can split a stanza that fits** (minor). The line
has to be nearly as wide as the page. This one has all 58 columns:

    It knows what your mum called me, and what she says to you

- Input: a `[poem]` of that line and U+00A0, and then 37 lines of `la`.
- The right answer: the stanza whole on page 4 (rule 3), as it is with a plain space there. The two
  files look the same.
- What it did: exit 0. It wrapped "you" onto another row, and split the stanza between pages 3 and 4.
- With a plain space and then U+00A0 after that line, it prints a row with nothing to see, so a stanza
  of any length reads as two.

**8. In indented verse, a word that fits the page is cut in two** (minor).
- Input: `sheet: A5`, `type-size: 14`, and a `[poem]` of eight spaces and then
  `a very self-congratulatory evening`.
- The right answer: keep the word whole, as in bug 6. It has 19 characters, and the page has 27
  columns.
- What it did: exit 0, with no warning.

              a very
                self-congratulato
                ry evening

### Gaps, for the owner to decide

Each was seen. In the first six the program exits with 0 and gives no warning.

- **A given name with a hyphen isn't found without it.** With `name: Ji-won Park`, "Love, Jiwon" is
  printed, and so is "MaryJane" with `name: Mary-Jane Smith`. A part that's hyphenated over a line
  break, as "Sami-" and "ra" are, is missed too.
- **A name of single characters with a space between them has no parts.** With `name: 王 明`, another
  member's `byline: 王明` is printed, though it's the whole name. With `name: 王明` it's warned of.
- **Arabic and Hebrew join "and" to a name,** so وسميرة gets past `name: سميرة`, and ודנה past
  `name: דנה`. This is the gap about longer words above, but there it's everyday grammar.
- **One file can be listed under two people.** If the editor copies a section and forgets to change
  `file`, one member's story is printed a second time, under another's byline.
- **A story with a line for each paragraph, and no blank lines, becomes one paragraph,** even if each
  line is indented. Two people's dialogue runs together: `"Hi," she said. "Hello."`
- **A line of verse that's too wide loses most of a deep indent.** On A4, lines that are indented by 30,
  40 and 50 spaces start at 30, 40 and 19 if the last is one column too wide, so a shaped poem changes.
- **A refusal leaves the earlier edition in OUT, and doesn't say so.** If the editor adds `name: Don`
  after a run, the next run is refused, but the sheets that say "Love, Don" are still ready to print.
- **zine.txt can't be a link out of ISSUE,** as it might be to keep the private names off a shared
  drive. The run exits with 2, `access is denied`, and advice about package.stet. NOTES.md gives that
  rule only for a `file`.

Two more need a real browser and copier. The files were read, but the harm wasn't seen:
- Nothing in a sheet says that a Hebrew, Arabic or Urdu line runs from right to left, and direction
  marks are refused. So such a line is set at the left, and its last "!" is likely to be at the wrong end.
- Each side is its own one-page file, and the instructions don't say to send them as one job. Printed
  one at a time, the fronts and backs are likely to land on separate sheets.
