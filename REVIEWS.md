# Reviews

## 2027-01-07, at 54541f2

Tried on the built program, with nothing found:
- 1,500 random zines, across the sheets, type sizes and flips, with and without sharing and
  "continued" rows, and with stanzas of about a page's height. The sheets' text and the contents'
  page numbers matched a separate model of the layout, and the reading copy matched the sheets.
- 1,500 lists of odd Unicode, and markup, CR LF, byte-order marks and files that aren't UTF-8. Nothing
  panicked, and each sheet was well-formed XML.
- A 6 MB story, a 3 MB word and 10,000 pieces. Each took under a second.
- OUT inside ISSUE and around it, links, edited and added files, eight runs at once, and a run that
  was killed while it wrote.

No sheet was drawn by a browser or printed. The bugs came from trying names in several scripts, slips
in the list and ways to write a path.

### Bugs, worst first

Each case changes only what it names in this list, and in the story `s.txt`:

    title: Z
    sheet: A4
    flip: short edge
    [contributor a]
    byline: Tempest
    name: Don
    [story]
    title: T
    by: a
    file: s.txt

**1. A private name is printed with no warning if a longer word in its owner's byline begins with
it.** That happens before an apostrophe, or before a vowel sign in Hindi or Bengali.

| `byline` | `name` | s.txt | The right answer |
|-|-|-|-|
| अमिता (Amita) | अमित (Amit) | मेरा नाम अमित था ("My name was Amit") | Refuse |
| अमिता | अमित शर्मा | मेरा नाम अमित था | Warn of line 1 |
| অমিতা | অমিত | ইতি, অমিত | Refuse |
| Don't Tell Mum | Don | Love, Don | Refuse |
| Don't Tell Mum | Don Whitlock | Love, Don | Warn of line 1 |
| Can’t Even | Can Yilmaz | Love, Can | Warn of line 1 |

The words in brackets are translations, and not part of the input.

- Why: a name stays private unless the byline has it "word for word" (NOTES.md), and rule 8 promises a
  warning of each part. Someone who now signs as Amita hasn't agreed to be named as Amit. In Latin
  letters the first case is refused, and with `byline: Never Tell Mum` both of Don's are caught.
- What it did: each case exits with 0, says only `4 pages on 1 sheet`, and prints the name on page 3,
  under its owner's byline.

**2. An everyday word is taken for a private name, and a good zine is refused.**
- Input: `name: Don`, and the story `I don't know.` Or `name: मनु` (Manu), and `मैंने देखा` ("I saw"),
  whose first word has other vowels.
- The right answer: write the edition, with no warning. Details are matched as whole words
  (NOTES.md), and neither story has the name. This isn't the match across a space that the owner chose.
- What it did: exit 1, with `zine.txt:7: s.txt, line 1: this text would print the private detail on
  line 6`. The editor has to reword the story or give up guarding the name. With `name: Don Whitlock`
  a line with "don't" is warned of, as is one with "won't" for `name: Ji-won Park`, so a real
  signature is hard to pick out.

**3. A message can repeat a private phone number** (minor).
- Input: `contact: 07700900123`, and `by: +447700900123` by mistake.
- The right answer: `there's no [contributor ...]`. Rule 10 keeps any part of a private detail out of
  a message, and the search itself takes those for the same number.
- What it did: `there's no [contributor +447700900123]`.

**4. `file: ./s.txt` is refused for a reason that isn't true** (minor).
- The right answer: read the file, since it's inside the issue's folder, which is all that NOTES.md
  asks.
- What it did: exit 1, with `'file' has to be inside the issue's folder, as in poems/rain.txt`.

### Gaps, for the owner to decide

Each was seen, and follows from a rule in README.md or NOTES.md. In all of them the program exits
with 0 and gives no warning.

- **A byline in a script with no spaces gives away any name that's inside it.** With `byline: 明子`
  (Akiko) and `name: 明` (Akira), a story signed "明 より" is printed. So is 민수 with `byline: 민수진`.
  The harm is that of bug 1, but the notes do say that such names are matched anywhere.
- **A note in a byline is printed, unless it has a space and then `#`.** With `name: Sam Okafor`, both
  `byline: Tempest (really Sam Okafor)` and `byline: Tempest# really Sam Okafor` go out whole. The
  name then counts as public, so a story that's signed with it goes out too.
- **A note after a title is printed,** even with a space and `#`, as in `title: T # ask her first`.
- **A `contact` with two things on its line may guard neither.** `contact: sam@example.org (work)` and
  `contact: sam@example.org, 07700 900123` both let "sam@example.org" through. README.md warns of
  this only for phone numbers.
- **A name inside a longer word isn't found.** "@samiraokafor92", "#LoveSamira" and "the Okafors" are
  printed despite `name: Samira Okafor`. So is the given name 小明, despite `name: 王小明`.
- **A page that one stanza fills has no "continued" row.** On A4 at 10 points, a poem of one 38-line
  stanza leaves its title alone on page 3, and nothing on page 4 names it. This is the open question
  in NOTES.md.

The owner has already accepted these, and they're still so:
- A byline may have a private phone number, another member's e-mail address, or "samokafor_fan".
- `contact: 07700 900123 (6pm)` and `contact: 07700 900123, 12 Canal Street` don't stop that number.
- A file that's saved into OUT while a run is writing is deleted.
