import unicode
import ./contributors { Roster }
import ./page { Line, Style, frame_parts }
import ./paper { Points, Sheet }
import ./sections { Field }
import ./sharing { SharedPage }
import ./zine { Body, Cover, Printing, Role }

type Count = Int where 1 <= it <= 12

type Draft =
  | story(paragraphs: Count, words: Count)
  | poem(stanzas: Count, lines: Count)
  | picture
  | spread_picture
  | spread_poem
  | filler

// Every word that's generated is unique, so it can be looked for on the pages.
fn stanza(piece: Int, group: Int, size: Int) -> List<Text> {
  List.filled_by(size, at => "w{piece}.{group}.{at}")
}

fn text(piece: Int, groups: Int, size: Int) -> Text {
  List.filled_by(groups, group => stanza(piece, group, size).join("\n")).join("\n\n")
}

fn piece(id: Int, draft: Draft) -> Piece {
  (role, body): (Role, Body) = match draft {
    :story(paragraphs, words) => (:ordinary, :story(text(id, paragraphs, words)))
    :poem(stanzas, lines) => (:ordinary, :poem(text(id, stanzas, lines)))
    :picture => (:ordinary, :picture(none, none))
    :spread_picture => (:spread, :picture(none, none))
    :spread_poem => (:spread, :poem(text(id, 2, 5)))
    :filler => (:filler, :poem("filler"))
  }

  Piece { line: id, role, title: "T{id}", bylines: [], body }
}

fn pieces(drafts: [Draft]) -> List<Piece> {
  List.filled_by(drafts.size, id => piece(id, drafts[id]))
}

fn laid_out(
  listed: [Piece],
  sheet: Sheet,
  points: Points,
  shares_pages: Bool = false,
  marks_continued: Bool = false,
) -> Magazine {
  lay_out(Zine {
    cover: Cover { title: "Crumbs", subtitle: none, back: "Bye" },
    printing: Printing { sheet, flip: :short_edge, points },
    pieces: copy listed,
    shares_pages,
    marks_continued,
  })
}

fn Page.words(self) -> List<Text> {
  @lines.flat_map(line => line.text.words().map(word => "{word}"))
}

fn Magazine.page_with_title(self, id: Int) -> Int {
  1 + (@pages.find_where(page => page.lines.first()?.text == "T{id}") else panic("it's missing"))
}

fn Magazine.listed_page(self, id: Int) -> Int? {
  entry =
    try @pages.flat_map(page => page.lines).first_where(line => line.text.starts_with("T{id} ."))
  entry.text.words().last()?.to_int()
}

fn check_rules(drafts: [Draft], sheet: Sheet, points: Points) {
  magazine = laid_out(pieces(drafts), sheet, points)
  grid = magazine.grid
  for page in magazine.pages {
    expect page.lines.size <= grid.rows
    expect page.lines.all(
      line => unicode.display_width(line.text) * line.style.scale <= grid.columns
    )
  }

  var written = List<Text>()
  for id, draft in drafts {
    if draft is :filler {
      expect magazine.listed_page(id) is none
      continue
    }

    start = magazine.page_with_title(id)
    expect magazine.listed_page(id) == start
    if draft is :spread_picture | :spread_poem { expect start % 2 == 0 }
    if draft is :spread_picture {
      expect frame_parts(magazine.pages[start - 1..=start]) == [[:left_half], [:right_half]]
    }

    if piece(id, draft).body is :story(body) | :poem(body) {
      for word in body.words() { written.push(word) }
    }

    if draft is :poem(stanzas, size) and size <= grid.rows {
      for group in 0..stanzas {
        lines = stanza(id, group, size)
        page =
          magazine.pages.first_where(each => each.words().has(lines[0])) else panic("it's lost")
        expect page.words().has(lines[size - 1])
      }
    }
  }

  expect magazine.pages.flat_map(page => page.words()).filter(word => word.starts_with("w"))
    == written
  without_fillers = pieces(drafts).filter(each => each.role != :filler)
  expect laid_out(without_fillers, sheet, points).pages.size == magazine.pages.size
}

test "the rules hold on any paper" (drafts: List<Draft>, sheet: Sheet, points: Points) {
  check_rules(drafts.first_items(12), sheet, points)
}

test "the rules hold on the smallest page" (drafts: List<Draft>) {
  check_rules(drafts.first_items(12), :a5, 24)
}

test "the contents list is right as it grows to many pages and three digits" {
  count = each(1..45)
  check_rules(
    List.filled_by(count, at => if at % 3 == 0 { Draft.picture } else { :spread_poem }),
    :a5,
    24,
  )
}

test "fillers that aren't needed are reported" {
  magazine = laid_out(pieces([:picture, :picture, :filler, :filler, :filler, :filler]), :a4, 10)
  expect magazine.sheets() == 2 and magazine.blank_pages == 0
  expect magazine.unused_fillers.map(filler => filler.title) == ["T5"]
}

// The drafts above are all different, so that each can be searched for. These may repeat a title, a
// stanza or a whole piece, and so the zine is read as a reader would, from its contents list.
table Title | text: Str {
  short     | "Rain"
  wrapped   | "The last tram to Bury"
  one_word  | "Llanfairpwllgwyngyll"
  numbered  | "Issue 7"
  wide      | "雨の 運河通り"
}

table Credit | ids: Str? | printed: Str {
  nobody     | none      | ""
  sam        | "sam"     | "Sam Tempest"
  jo         | "jo"      | "j."
  both       | "jo, sam" | "j. & Sam Tempest"
}

type Height = Int where 1 <= it <= 9
type Heights = List<Height> where 1 <= it.size <= 5
type Work = refrains(Heights) | picture | spread_picture | spread_poem
data Offer { title: Title, credit: Credit, work: Work }
type Offers = List<Offer> where 1 <= it.size <= 12

fn Offer.stanzas(self) -> List<List<Text>> {
  heights: List<Height> = match @work {
    :refrains(heights) => heights
    :spread_poem => [3, 3]
    :picture | :spread_picture => []
  }

  heights.map(height => List.filled_by(height, at => "{" ".repeat(at % 3)}la {at}"))
}

fn Offer.is_spread(self) -> Bool { @work is :spread_picture | :spread_poem }

fn Offer.piece(self) -> Piece {
  var roster = Roster.new()
  people = sections.parse("[sam]\nbyline: Sam Tempest\nname: Samira Okafor\n[jo]\nbyline: j.")
  for section in people[1..] { roster.add(section.heading[0], section) }

  verse = @stanzas().map(lines => lines.join("\n")).join("\n\n")
  Piece {
    line: 1,
    role: if @is_spread() { :spread } else { :ordinary },
    title: @title.text,
    bylines: if @credit.ids is some(ids) {
      roster.credit(Field { key: "by", value: ids, line: 1 })
    } else {
      []
    },
    body: if verse.is_empty() { :picture(none, none) } else { :poem(verse) },
  }
}

fn unspaced(text: Str) -> Text { text.replace(" ", "") }

// Returns the groups of rows that have a gap or a page break between them.
fn clusters(pages: [Page]) -> List<List<Line>> {
  pages
    .flat_map(page => page.lines.split_where(line => line.text == "").map(lines => copy lines))
    .filter(lines => not lines.is_empty())
}

fn styled(lines: [Line], style: Style) -> Text {
  unspaced(lines.filter(line => line.style == style).map(line => line.text).join(""))
}

fn check_offers(offers: [Offer], sheet: Sheet, points: Points) {
  magazine = laid_out(offers.map(offer => offer.piece()), sheet, points)
  inside = magazine.pages[1..magazine.pages.size - 1]
  expect inside
    .flat_map(page => page.lines)
    .all(line => unicode.display_width(line.text) <= magazine.grid.columns)

  entries = clusters(inside)[1..offers.size + 1]
  starts = entries.map(entry => {
    last = entry.last_where(line => line.style == :plain) else panic("the entry has no title")
    last.text.words().last()?.to_int() else panic("the entry has no page number")
  }) + [magazine.pages.size]

  expect clusters(magazine.pages[1..starts[0] - 1]).size == 1 + offers.size

  for at, offer in offers {
    title = unspaced(offer.title.text)
    credit = unspaced(offer.credit.printed)
    expect styled(entries[at], :plain).replace(".", "") == "{title}{starts[at]}"
    expect styled(entries[at], :italic) == credit

    // From its own page to the next piece's, there's its heading, its stanzas and nothing else.
    pages = magazine.pages[starts[at] - 1..starts[at + 1] - 1]
    found = clusters(pages)
    expect pages[0].lines.starts_with(found[0])
    expect (styled(found[0], :bold), styled(found[0], :italic), styled(found[0], :plain))
      == (title, credit, "")
    expect found[1..].map(lines => lines.map(line => line.text)) == offer.stanzas()
    if offer.is_spread() { expect starts[at] % 2 == 0 }
    if offer.work == :spread_picture {
      expect frame_parts(pages[..2]) == [[:left_half], [:right_half]]
    }
  }
}

test "the contents lead to each piece and its bylines, on any paper" (
  offers: Offers,
  sheet: Sheet,
  points: Points,
) {
  check_offers(offers, sheet, points)
}

test "the contents lead to each piece and its bylines, on the smallest page" (offers: Offers) {
  check_offers(offers, :a5, 24)
}

test "equal spreads and refrains are each placed well, as the contents list rewraps" {
  spread = Offer { title: :wrapped, credit: :both, work: :spread_picture }
  poem = Offer { title: :one_word, credit: :sam, work: :refrains([4, 4, 4, 9, 4]) }
  count = each(1..40)
  check_offers(List.filled_by(count, at => if at % 2 == 0 { spread } else { poem }), :a5, 24)
}

// What follows is a slow model of sharing and of "continued" rows, which fills pages a row at a
// time. It shares only the wrapping of a line with the program.
type Few = Int where 1 <= it <= 3
type Groups = List<Count> where 1 <= it.size <= 3
type Tall = Int where 1 <= it <= 32

type Form =
  | story(Groups)
  | pasted(Groups)
  | poem(Groups)
  | haiku(Few)
  | small(Tall, caption: Bool)
  | full
  | spread

data Item { form: Form, title_words: Few, starts_page: Bool, is_wide: Bool }
type Items = List<Item> where 1 <= it.size <= 14

// Every title, line and caption has the item's id in it.
fn Item.piece(self, id: Int) -> Piece {
  tail = if @is_wide { " and so on and on" } else { "" }
  body: Body = match @form {
    :story(sizes) => :story(numbered(id, sizes, tail))
    :pasted(sizes) => :story(numbered(id, sizes, tail.repeat(6)))
    :poem(sizes) => :poem(numbered(id, sizes, tail))
    :haiku(size) => :poem(numbered(id, [size], ""))
    :small(height, caption) => :picture(if caption { "c{id}{tail}" } else { none }, height)
    :full | :spread => :picture(none, none)
  }

  Piece {
    line: id,
    role: if @form == :spread { :spread } else { :ordinary },
    title: "T{id}{" canal".repeat(@title_words - 1)}",
    bylines: [],
    body,
    starts_page: @starts_page and id % 2 == 1,
  }
}

fn numbered(id: Int, sizes: [Count], tail: Str) -> Text {
  List.filled_by(sizes.size, at => stanza(id, at, sizes[at]).join("{tail}\n")).join("\n\n")
}

// A row of a frame is "#" and its picture's title. `owners` has the pieces that are on the page.
data Leaf { rows: List<Text> = [], owners: List<Int> = [] }

fn write_row(edit leaves: List<Leaf>, row: Str, id: Int) {
  edit leaf = leaves[leaves.size - 1]
  leaf.rows.push(row)
  leaf.owners.push_unique(id)
}

// Returns the rows that a later page of the piece begins with.
fn model_mark(listed: Piece, grid: Grid) -> List<Text> {
  named = "{listed.title else panic("it has a title")} (continued)"
  [if named.size > grid.columns { "(continued)" } else { named }, ""]
}

// Returns the piece's heading, and then its stanzas, its paragraphs, or its frame and caption.
fn model_groups(listed: Piece, grid: Grid) -> List<List<Text>> {
  title = listed.title else panic("it has a title")
  head = wrap.prose(title, grid.columns)
  [head] + match listed.body {
    :story(body) => body.split_text("\n\n").flat_map(group => {
      parts: List<Str> = if group.lines().any(line => line.size > 100) {
        group.lines()
      } else {
        [group]
      }

      parts.map(part => wrap.prose(part, grid.columns))
    })
    :poem(body) => body.split_text("\n\n").map(group => {
      group.lines().flat_map(line => wrap.verse(line, grid.columns))
    })
    :picture(caption, height) => {
      var rows = grid.rows - head.size - 1
      if height is some(wanted) {
        rows = 3
        while rows * grid.row_height < 100 * wanted { rows += 1 }
      }

      var groups: List<List<Text>> = [List.filled(rows, "#{title}")]
      if caption is some(words) { groups.push(wrap.prose(words, grid.columns)) }
      groups
    }
  }
}

// Returns the pages after the `front` ones, or none if a picture doesn't fit.
fn model(items: [Item], front: Int, is_marked: Bool, grid: Grid) -> List<Leaf>? {
  var leaves = List<Leaf>()
  for id, item in items {
    listed = item.piece(id)
    groups = model_groups(listed, grid)
    whole = groups.sum(group => group.size) + groups.size - 1
    is_picture = listed.body is :picture(_, _)
    is_story = listed.body is :story(_)
    if is_picture and whole > grid.rows { return none }

    least = groups.map(group => if is_story or group.size > grid.rows {
      min(group.size, 2)
    } else {
      group.size
    })

    opening = if not is_story and whole <= grid.rows {
      whole
    } else {
      groups[0].size + 1 + least[1]
    }

    follows = id > 0
      and not listed.starts_page
      and items[id - 1..id + 1].all(each => each.form is not :full | :spread)
      and leaves[leaves.size - 1].rows.size + 2 + opening <= grid.rows
    if follows {
      for _ in 0..2 { write_row(edit leaves, "", id) }
    } else {
      if item.form == :spread and (front + leaves.size) % 2 == 0 { leaves.push(Leaf {}) }
      leaves.push(Leaf {})
    }

    mark = if is_marked { model_mark(listed, grid) } else { [] }
    for at, group in groups {
      if at > 0 {
        if leaves[leaves.size - 1].rows.size + 1 + least[at] <= grid.rows {
          write_row(edit leaves, "", id)
        } else {
          // The mark may not split a stanza that fits on a page.
          var above = copy mark
          while above.size + least[at] > grid.rows { _ = above.pop() }
          leaves.push(Leaf { rows: above })
        }
      }

      for row in group {
        if leaves[leaves.size - 1].rows.size == grid.rows { leaves.push(Leaf { rows: mark }) }
        write_row(edit leaves, row, id)
      }
    }

    if item.form == :spread {
      leaves.push(Leaf { rows: List.filled(groups[0].size + 1, "") + groups[1] })
    }
  }

  while (front + leaves.size + 1) % 4 != 0 { leaves.push(Leaf {}) }
  leaves
}

// A frame may cover neither text nor another frame.
fn Page.framed_rows(self) -> List<Text> {
  var rows = @lines.map(line => line.text)
  for frame in @frames {
    rows.grow_to(max(rows.size, frame.first_row + frame.rows), "")
    for row in frame.first_row..frame.first_row + frame.rows {
      expect rows[row] == ""
      rows[row] = "#{frame.title else ""}"
    }
  }

  rows
}

fn check_sharing(items: [Item], sheet: Sheet, points: Points, is_marked: Bool = false) {
  grid = paper.grid(sheet, points)
  listed = List.filled_by(items.size, id => items[id].piece(id))
  magazine = laid_out(
    listed,
    sheet,
    points,
    shares_pages: true,
    marks_continued: is_marked,
  ) catch _ {
    expect model(items, 2, is_marked, grid) is none
    return
  }

  // Only the contents list has dots that lead to a number.
  front = 1
    + (magazine.pages.find_last_where(
      page => page.lines.any(line => line.text.contains(". ")and line.text.contains(" ."))
    ) else 0)
  leaves = model(items, front, is_marked, grid) else panic("a picture doesn't fit")
  expect magazine.pages[front..magazine.pages.size - 1].map(page => page.framed_rows())
    == leaves.map(leaf => leaf.rows)

  numbered_leaves = List.filled_by(leaves.size, at => SharedPage {
    number: front + at + 1,
    lines: leaves[at].owners,
  })

  expect magazine.shared_pages == numbered_leaves.filter(page => page.lines.size > 1)

  entries = clusters(magazine.pages[1..front])[1..]
  expect entries.map(entry => entry.last()?.text.words().last()?.to_int())
    == listed.map(each => numbered_leaves.first_where(page => page.lines.has(each.line))?.number)
}

test "shared pages match the model, on any paper" (items: Items, sheet: Sheet, points: Points) {
  check_sharing(items, sheet, points)
}

test "shared pages match the model, on small pages" (items: Items) {
  check_sharing(items, :a5, each(12, 16, 20, 24))
}

test "marked pages match the model, on any paper" (items: Items, sheet: Sheet, points: Points) {
  check_sharing(items, sheet, points, is_marked: true)
}

test "marked pages match the model, on small pages" (items: Items) {
  check_sharing(items, :a5, each(12, 16, 20, 24), is_marked: true)
}
