import ./page { frame_parts }
import ./paper { Points, Sheet }
import ./zine { Body, Role }

// This is the smallest grid, of 15 columns and 9 rows.
const small = paper.grid(:a5, 24)

fn set(role: Role, body: Body) -> List<Page> {
  piece_pages(Piece { line: 7, role, title: "T", bylines: [], body }, small)
}

fn texts(pages: [Page]) -> List<Text> {
  pages.map(page => page.lines.map(line => line.text).join("/"))
}

test "a story's lines are joined and wrapped, and a poem's are kept" {
  text = "one\ntwo three four five\n \n\u{a0}\n\tsix"
  expect texts(set(:ordinary, :story(text))) == ["T//one two three/four five//six"]
  expect texts(set(:ordinary, :poem(text))) == ["T//one/two three four/  five//    six"]
}

test "a stanza that just fits a page isn't split, even to keep it with its title" {
  expect texts(set(:ordinary, :poem("1\n2\n3\n4\n5\n6\n7\n8\n9"))) == ["T", "1/2/3/4/5/6/7/8/9"]
}

test "a line that only looks empty still ends a stanza or a paragraph" {
  // Web pages and phone apps put these on their empty lines.
  gap = each("\u{200b}", "\u{feff}", "\u{2063}", "\u{2800}", "\u{3164}", " \u{200b}\u{a0}")
  expect texts(set(:ordinary, :poem("1\n2\n3\n4\n5\n{gap}\na\nb\nc\nd\ne")))
    == ["T//1/2/3/4/5", "a/b/c/d/e"]
  expect texts(set(:ordinary, :story("one\n{gap}\ntwo"))) == ["T//one//two"]
}

test "a stanza is measured after its lines are wrapped" {
  expect texts(set(:ordinary, :poem("1\n2\n3\n4\n\na\nthis line is too wide")))
    == ["T//1/2/3/4", "a/this line is/  too wide"]
}

test "a picture takes the rows between its title and its caption" {
  pages = set(:ordinary, :picture("August", none))
  expect texts(pages) == ["T////////August"]
  expect pages[0].frames == [Frame { first_row: 2, rows: 5, part: :whole, title: "T" }]
}

test "a spread has both halves of a picture, or a picture space opposite a short text" {
  expect frame_parts(set(:spread, :picture(none, none))) == [[:left_half], [:right_half]]
  expect frame_parts(set(:spread, :poem("a"))) == [[], [:whole]]
}

test "what doesn't fit is refused, and never cut" {
  expect set(:spread, :poem("a\n".repeat(17))) fails Problem {
    line: 7,
    message: "a spread has two pages, but this one needs 3",
    withheld: none,
  }

  expect set(:filler, :poem("a\n".repeat(8))) fails Problem {
    line: 7,
    message: "a filler has one page, but this one needs 2",
    withheld: none,
  }

  expect set(:ordinary, :picture("word ".repeat(10), none)) fails Problem { line: 7, .. }
}

test "an untitled filler starts at the top" {
  filler = Piece { line: 7, role: :filler, title: none, bylines: [], body: :poem("a") }
  expect texts(piece_pages(filler, small)) == ["a"]
}

// A row of the small grid is 10.99 mm tall.
test "a height gets the fewest rows that reach it, and the caption follows the frame" {
  (height, rows) = each((1, 3), (32, 3), (33, 4), (43, 4), (44, 5), (54, 5))
  pages = set(each(Role.ordinary, :filler), :picture("August", height))
  expect texts(pages) == ["T/{"/".repeat(rows + 2)}August"]
  expect pages[0].frames == [Frame { first_row: 2, rows, part: :whole, title: "T" }]
}

test "both halves of a spread have its height" {
  frames = set(:spread, :picture(none, 40)).flat_map(page => page.frames)
  expect frames.map(frame => (frame.first_row, frame.rows)) == [(2, 4), (2, 4)]
}

test "no height is offered if none would fit" {
  expect set(:ordinary, :picture("word ".repeat(10), each(1, 500))) fails Problem {
    line: 7,
    message: "the title and caption leave no room for the picture",
    withheld: none,
  }
}

test "the height that's offered is the greatest that fits" (sheet: Sheet, points: Points) {
  grid = paper.grid(sheet, points)
  caption = each(none, "August")
  room = grid.rows - if caption is none { 2 } else { 4 }
  greatest = (room * grid.row_height) / 100
  picture = Piece {
    line: 7,
    role: :ordinary,
    title: "T",
    bylines: [],
    body: :picture(caption, greatest),
  }

  expect piece_pages(picture, grid)[0].lines.size == grid.rows
  expect piece_pages(
    Piece { ..picture, body: :picture(caption, greatest + 1) },
    grid,
  ) fails Problem {
    line: 7,
    message: "this picture is too tall for its page; the greatest 'height' that fits is {greatest}",
    withheld: none,
  }
}

fn titled(title: Str, body: Body) -> Piece {
  Piece { line: 7, role: :ordinary, title, bylines: [], body }
}

test "a piece that begins partway down flows on to whole pages" {
  expect texts(piece_pages(titled("T", :poem("1\n2\n\na\nb\n\nc")), small, 4))
    == ["////T//1/2", "a/b//c"]
  expect texts(piece_pages(titled("T", :story("abcdefghijk ".repeat(3))), small, 5))
    == ["/////T//abcdefghijk/abcdefghijk", "abcdefghijk"]
}

test "a picture that begins partway down takes its frame with it" {
  pages = piece_pages(titled("T", :picture("August", 1)), small, 2)
  expect texts(pages) == ["//T//////August"]
  expect pages[0].frames == [Frame { first_row: 4, rows: 3, part: :whole, title: "T" }]
}

fn opening(body: Body) -> Int { opening_rows(titled("T", body), small) }

test "the opening of a picture, or of a poem that takes one page, is all of it" {
  expect opening(:picture(none, 33)) == 6 and opening(:picture("August", 1)) == 7
  expect opening(:poem("1\n\n2\n3")) == 6 and opening(:poem("1\n\n2\n3\n4\n5\n6")) == 9
}

test "a longer poem opens with its first stanza, or two rows of one that's taller than a page" {
  expect opening(:poem("1\n\n2\n3\n4\n5\n6\n7")) == 3
  expect opening(:poem("a\n".repeat(9))) == 11 and opening(:poem("a\n".repeat(10))) == 4
}

test "a story opens with two rows of its first paragraph, or its only row" {
  expect opening(:story("abcdefghijk ".repeat(3))) == 4 and opening(:story("a\nb\n\nc")) == 3
}

test "an opening is counted after wrapping" {
  expect opening_rows(titled("The last tram to Bury", :poem("this line is too wide")), small) == 5
}

table Unseen | text: Str {
  plain      | " "
  tab        | "\t"
  no_break   | "\u{a0}"
  figure     | "\u{2007}"
  thin       | "\u{2009}"
  wide       | "\u{3000}"
}

type Ending = List<Unseen> where it.size <= 4
type Width = Int where 1 <= it <= 18

// A web page may leave a zero-width space among or after the others.
test "spaces at the ends of lines of verse never change the pages" (lines: List<(Width, Ending)>) {
  (before, after) = each(("", ""), ("\u{200b}", ""), ("", "\u{200b}"))
  var bare = "la\n", spaced = "la\n"
  for (width, ending) in lines {
    line = "so much depends on"[..width].trim_end()
    bare.add("{line}{before}{after}\n")
    spaced.add("{line}{before}{ending.map(space => space.text).join("")}{after}\n")
  }

  expect set(:ordinary, :poem(spaced)) == set(:ordinary, :poem(bare))
}

// These take one to three bytes, and one or two columns.
table Script | letter: Str {
  latin      | "a"
  accented   | "é"
  wide       | "語"
}

table Length | characters: Int {
  short      | 3
  longest    | 100
  too_long   | 101
  paragraph  | 250
}

data Typed { script: Script, length: Length, before: Ending, after: Ending }
type Group = List<Typed> where 1 <= it.size <= 4

fn Typed.text(self) -> Text {
  (before, after) = (@before.map(space => space.text), @after.map(space => space.text))
  "{before.join("")}I {@script.letter.repeat(@length.characters - 2)}{after.join("")}"
}

test "a group's lines are paragraphs just when one has over 100 characters" (story: List<Group>) {
  // Each paragraph is put on one line of its own, between blank lines.
  parted = story.map(group => {
    is_parted = group.any(line => line.length is :too_long | :paragraph)
    group.map(line => line.text()).join(if is_parted { "\n\n" } else { " " })
  })

  typed = story.map(group => group.map(line => line.text()).join("\n"))
  expect set(:ordinary, :story(typed.join("\n\n"))) == set(:ordinary, :story(parted.join("\n\n")))
}
