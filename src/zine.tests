const settings = "title: Crumbs\nsheet: A4\nflip: short edge\n"

// Here a file holds its own name, with a slash for each line ending.
fn parsed(source: Str) -> Zine {
  parse(source, file => file.value.replace("/", "\r\n").replace("BELL", "\u{7}")).zine
}

test "a whole list, whose contributors may come after their pieces" {
  zine = parsed("""
    title: Crumbs
    subtitle: Issue 7
    sheet: letter
    flip: Long-Edge
    type-size: 12

    [story]
    title: Tram
    by: sam
    file: one/two
    [spread picture]
    title: Pride
    caption: August
    [filler poem]
    file: three
    [contributor sam]
    byline: S.
    """)
  expect zine.cover == Cover { title: "Crumbs", subtitle: "Issue 7", back: none }
  expect zine.printing == Printing { sheet: :letter, flip: :long_edge, points: 12 }
  expect zine.pieces.map(piece => piece.role) == [:ordinary, :spread, :filler]
  expect zine.pieces.map(piece => piece.body)
    == [:story("one\ntwo"), :picture("August", none), :poem("three")]
  expect zine.pieces[0].bylines.map(byline => byline.text) == ["S."]
}

test "a bad or missing setting is refused" {
  expect parsed("title: T\nsheet: A9\nflip: long edge") fails Problem { line: 2, .. }
  expect parsed("title: T\nsheet: A4\nflip: over") fails Problem { line: 3, .. }
  expect parsed("title: T\nsheet: A4") fails Problem {
    line: none,
    message: "'flip' is missing",
    withheld: none,
  }

  expect parsed("{settings}type-size: {each("5", "25", "big")}") fails Problem { line: 4, .. }
}

test "a bad piece is refused" {
  expect parsed("{settings}[{each("spread", "essay", "contributor")}]") fails Problem {
    line: 4,
    ..,
  }

  expect parsed("{settings}[poem]\nfile: a") fails Problem {
    line: 4,
    message: "'title' is missing",
    withheld: none,
  }

  expect parsed("{settings}[picture]\nfile: a") fails Problem { line: 5, .. }
  expect parsed("{settings}[poem]\ntitle: T\nfile: /") fails Problem {
    line: 6,
    message: "/ is empty",
    withheld: none,
  }

  expect parsed("{settings}[poem]\ntitle: T\nfile: a/BELL") fails Problem {
    message: "a/BELL, line 2: the control character U+0007 can't be printed",
    ..,
  }
}

test "a contribution with nothing to see is empty" {
  expect refusal("{settings}[poem]\ntitle: T\nfile: \u{200b}/") == "\u{200b}/ is empty"
}

test "fillers alone don't make a zine" {
  expect parsed("{settings}[filler picture]") fails Problem { line: none, .. }
}

test "a private detail is refused wherever it would be printed" {
  detail = each("samira okafor", "07700900123")
  printed = each(
    "subtitle: for {detail}",
    "back: {detail}",
    "[picture]\ntitle: {detail}",
    "[picture]\ntitle: T\ncaption: {detail}",
    "[story]\ntitle: T\nfile: love,/{detail.replace(" ", "/")}",
    "[filler poem]\nfile: {detail}",
  )
  rest =
    "[picture]\ntitle: T\n[contributor s]\nbyline: S.\nname: Samira Okafor\ncontact: 07700 900123"
  expect refusal("{settings}{printed}\n{rest}")?.contains("would print the private detail") == true
}

test "a refusal names the cover, or gives the piece's heading" {
  (printed, label, line) = each(
    ("back: Don\n[picture]\ntitle: T", "the cover", none),
    ("[picture]\ncaption: Don\ntitle: Don", "this title", 4),
    ("[picture]\ncaption: Don\ntitle: T", "this caption", 4),
  )
  expect parsed("{settings}{printed}\n[contributor d]\nbyline: B\nname: Don") fails Problem {
    line,
    message: "{label} would print the private detail on line 9",
    withheld: none,
  }
}

test "a name that's part of its owner's byline may be printed" {
  source = "{settings}[picture]\ntitle: Jo Bell at Pride\n[contributor jo]\nname: Jo Bell\nbyline: "
  expect refusal("{source}Dr Jo Bell") is none
  expect refusal("{source}Jo") == "this title would print the private detail on line 7"
}

test "initials that happen to spell a name don't give it away" {
  source = "{settings}[story]\ntitle: T\nfile: love,/Ed\n[contributor e]\nname: Ed\nbyline: E. D."
  expect refusal(source) == "love,/Ed, line 2: this text would print the private detail on line 8"
}

test "a signature is refused though it isn't typed as the name was" {
  (name, signature) = each(
    ("Michal Nowak", "Michał Nowak"),
    ("Søren Berg", "Soren Berg"),
    ("Ayşe Yıldız", "AYŞE YILDIZ"),
    ("Zoe O'Neill", "Zoe O\u{2bc}Neill"),
    ("Sam Okafor", "Sam Okafor¹"),
    ("Sam Okafor", "by\u{200b}Sam Okafor"),
    ("محمد", "مـحـمـد"),
    ("สมชาย", "ผมชื่อสมชายครับ"),
  )
  source = "{settings}[poem]\ntitle: T\nfile: {signature}\n[contributor a]\nname: {name}\nbyline: B"
  expect refusal(source)
    == "{signature}, line 1: this text would print the private detail on line 8"
}

test "a text that doesn't have the name isn't refused" {
  (name, text) = each(("Tim", "I can't. I'm sorry."), ("राम", "प्यारे मित्र"))
  source = "{settings}[poem]\ntitle: T\nfile: {text}\n[contributor a]\nname: {name}\nbyline: B"
  expect refusal(source) is none
}

fn refusal(source: Str) -> Text? {
  _ = parsed(source) catch problem { return problem.message }
  none
}

test "any picture may have a height" {
  heading = each("picture", "spread picture", "filler picture")
  zine = parsed("{settings}[{heading}]\ntitle: T\nheight: 60\n[picture]\ntitle: U")
  expect zine.pieces.map(piece => piece.body) == [:picture(none, 60), :picture(none, none)]
}

test "a height that isn't whole millimetres above zero is refused at its line" {
  height = each("0", "000", "-5", "+60", "6.5", "60mm", "6 0", "tall")
  expect parsed("{settings}[picture]\ntitle: T\nheight: {height}") fails Problem { line: 6, .. }
}

test "only a picture has a height" {
  heading = each("story", "poem", "spread poem", "filler story")
  expect parsed("{settings}[{heading}]\ntitle: T\nheight: 60\nfile: a") fails Problem {
    line: 6,
    ..,
  }
}

test "share-pages and new-page are yes or no, and no by default" {
  (value, is_set) = each(("yes", true), ("Yes", true), ("no", false))
  piece = each("[poem]\nfile: a", "[spread picture]", "[filler story]\nfile: a")
  zine = parsed(
    "share-pages: {value}\n{settings}{piece}\ntitle: T\nnew-page: {value}\n[picture]\ntitle: U"
  )
  expect zine.shares_pages == is_set
  expect zine.pieces.map(each => each.starts_page) == [is_set, false]
  expect not parsed("{settings}[picture]\ntitle: U").shares_pages
}

test "any other value for them, or either in the other's place, is refused at its line" {
  value = each("maybe", "y", "true", "yes please")
  expect parsed("{settings}share-pages: {value}") fails Problem { line: 4, .. }
  expect parsed("{settings}[picture]\ntitle: T\nnew-page: {value}") fails Problem { line: 6, .. }
  expect parsed("{settings}new-page: yes") fails Problem { line: 4, .. }
  expect parsed("{settings}[picture]\ntitle: T\nshare-pages: yes") fails Problem { line: 6, .. }
}

test "mark-continued is yes or no, and no by default" {
  (line, is_set) = each(
    ("mark-continued: yes", true),
    ("mark-continued: YES", true),
    ("mark-continued: No", false),
    ("share-pages: yes", false),
  )
  expect parsed("{settings}{line}\n[picture]\ntitle: T").marks_continued == is_set
}

test "any other value for mark-continued, or one on a piece, is refused at its line" {
  expect parsed("{settings}mark-continued: {each("always", "y", "true")}") fails Problem {
    line: 4,
    ..,
  }

  expect parsed("{settings}[poem]\ntitle: T\nmark-continued: yes\nfile: a") fails Problem {
    line: 6,
    ..,
  }
}
