import unicode
import ./paper { Points, Sheet }
import ./zine { Body, Cover, Printing, Role }

type Count = Int where 1 <= it <= 12

type Draft =
  | story(paragraphs: Count, words: Count)
  | poem(stanzas: Count, lines: Count)
  | picture
  | spread_picture
  | spread_poem
  | filler

// Every word that's generated is unique, so it can be looked for on the pages.
fn stanza(piece: Int, group: Int, size: Int) -> List<Text> {
  List.filled_by(size, at => "w{piece}.{group}.{at}")
}

fn text(piece: Int, groups: Int, size: Int) -> Text {
  List.filled_by(groups, group => stanza(piece, group, size).join("\n")).join("\n\n")
}

fn piece(id: Int, draft: Draft) -> Piece {
  (role, body): (Role, Body) = match draft {
    :story(paragraphs, words) => (:ordinary, :story(text(id, paragraphs, words)))
    :poem(stanzas, lines) => (:ordinary, :poem(text(id, stanzas, lines)))
    :picture => (:ordinary, :picture(none))
    :spread_picture => (:spread, :picture(none))
    :spread_poem => (:spread, :poem(text(id, 2, 5)))
    :filler => (:filler, :poem("filler"))
  }

  Piece { line: id, role, title: "T{id}", bylines: [], body }
}

fn pieces(drafts: [Draft]) -> List<Piece> {
  List.filled_by(drafts.size, id => piece(id, drafts[id]))
}

fn laid_out(listed: [Piece], sheet: Sheet, points: Points) -> Magazine {
  lay_out(Zine {
    cover: Cover { title: "Crumbs", subtitle: none, back: "Bye" },
    printing: Printing { sheet, flip: :short_edge, points },
    pieces: copy listed,
  })
}

fn Page.words(self) -> List<Text> {
  @lines.flat_map(line => line.text.words().map(word => "{word}"))
}

fn Magazine.page_with_title(self, id: Int) -> Int {
  1 + (@pages.find_where(page => page.lines.first()?.text == "T{id}") else panic("it's missing"))
}

fn Magazine.listed_page(self, id: Int) -> Int? {
  entry =
    try @pages.flat_map(page => page.lines).first_where(line => line.text.starts_with("T{id} ."))
  entry.text.words().last()?.to_int()
}

fn check_rules(drafts: [Draft], sheet: Sheet, points: Points) {
  magazine = laid_out(pieces(drafts), sheet, points)
  grid = magazine.grid
  for page in magazine.pages {
    expect page.lines.size <= grid.rows
    expect page.lines.all(
      line => unicode.display_width(line.text) * line.style.scale <= grid.columns
    )
  }

  var written = List<Text>()
  for id, draft in drafts {
    if draft is :filler {
      expect magazine.listed_page(id) is none
      continue
    }

    start = magazine.page_with_title(id)
    expect magazine.listed_page(id) == start
    if draft is :spread_picture | :spread_poem { expect start % 2 == 0 }
    if draft is :spread_picture { expect magazine.pages[start].frame?.part == :right_half }
    if piece(id, draft).body is :story(body) | :poem(body) {
      for word in body.words() { written.push(word) }
    }

    if draft is :poem(stanzas, size) and size <= grid.rows {
      for group in 0..stanzas {
        lines = stanza(id, group, size)
        page =
          magazine.pages.first_where(each => each.words().has(lines[0])) else panic("it's lost")
        expect page.words().has(lines[size - 1])
      }
    }
  }

  expect magazine.pages.flat_map(page => page.words()).filter(word => word.starts_with("w"))
    == written
  without_fillers = pieces(drafts).filter(each => each.role != :filler)
  expect laid_out(without_fillers, sheet, points).pages.size == magazine.pages.size
}

test "the rules hold on any paper" (drafts: List<Draft>, sheet: Sheet, points: Points) {
  check_rules(drafts.first_items(12), sheet, points)
}

test "the rules hold on the smallest page" (drafts: List<Draft>) {
  check_rules(drafts.first_items(12), :a5, 24)
}

test "the contents list is right as it grows to many pages and three digits" {
  count = each(1..45)
  check_rules(
    List.filled_by(count, at => if at % 3 == 0 { Draft.picture } else { :spread_poem }),
    :a5,
    24,
  )
}

test "fillers that aren't needed are reported" {
  magazine = laid_out(pieces([:picture, :picture, :filler, :filler, :filler, :filler]), :a4, 10)
  expect magazine.sheets() == 2 and magazine.blank_pages == 0
  expect magazine.unused_fillers.map(filler => filler.title) == ["T5"]
}
