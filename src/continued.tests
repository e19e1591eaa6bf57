import ./sharing
import ./zine { Body, Role }

// This grid has 15 columns and 9 rows.
const small = paper.grid(:a5, 24)

fn piece(title: Str, body: Body, role: Role = :ordinary) -> Piece {
  Piece { line: 1, role, title, bylines: [], body }
}

// Each letter is a line of verse, and a space ends a stanza.
fn poem(letters: Str) -> Body {
  :poem(letters.char_list().map(letter => "{letter}\n").join(""))
}

fn marked(listed: [Piece]) -> List<Text> {
  mark(listed, sharing.runs(listed, true, small, headroom), small)
    .flat_map(run => run.pages)
    .map(page => page.lines.map(line => line.text).join("/"))
}

test "the row is in italics at the left, and has the title only if it fits" {
  (title, text) = each(
    ("Urn", "Urn (continued)"),
    ("Rain", "(continued)"),
    ("雨a", "雨a (continued)"),
    ("雨雨", "(continued)"),
    ("été", "été (continued)"),
    ("a \t b", "a b (continued)"),
  )
  expect row(title, small) == Line { text, style: :italic, is_centred: false }
}

test "each later page of a story or a poem names it" {
  expect marked([piece("P", poem("1234 abcde xy"))])
    == ["P//1/2/3/4", "P (continued)//a/b/c/d/e", "P (continued)//x/y"]
  expect marked([piece("S", :story("{"abcdefghijk ".repeat(7)} last"))])
    == ["S/{"/abcdefghijk".repeat(7)}", "S (continued)//last"]
}

test "a piece that begins partway down is marked only on its later pages" {
  expect marked([piece("A", poem("1")), piece("B", poem("12 abcde"))])
    == ["A//1", "/////B//1/2", "B (continued)//a/b/c/d/e"]
}

test "a stanza that fits on a page stays whole, with as much of the mark as fits above it" {
  expect marked([piece("P", poem("x 1234567"))]) == ["P//x", "P (continued)//1/2/3/4/5/6/7"]
  expect marked([piece("P", poem("12345678"))]) == ["P", "P (continued)/1/2/3/4/5/6/7/8"]
  expect marked([piece("P", poem("123456789 x"))]) == ["P", "1/2/3/4/5/6/7/8/9", "P (continued)//x"]
}

test "a stanza that's taller than a page goes on below the mark" {
  expect marked([piece("P", poem("123456789a"))]) == ["P//1/2/3/4/5/6/7", "P (continued)//8/9/a"]
}

test "a heading that's taller than a page goes on below the mark" {
  expect marked([piece("abcdefghijk ".repeat(10), poem("x"))])[1..]
    == ["(continued)//abcdefghijk//x"]
}

test "a spread gets no mark, and leaves no room for one" {
  expect marked([piece("P", poem("1234 abcd wxyz"), :spread)]) == ["P//1/2/3/4", "a/b/c/d//w/x/y/z"]
  expect marked([piece("P", each(poem("1"), :picture(none, none)), :spread)])[1] == ""
}
