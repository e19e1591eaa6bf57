import unicode
import ./drafts { Draft, Drafts, Form, distinct_pieces, first_with, piece, unique_lines }
import ./page { Line, Style, frame_parts }
import ./paper { Points, Sheet }
import ./sharing { SharedPage }
import ./zine { Cover, Printing }

fn laid_out(
  listed: [Piece],
  sheet: Sheet,
  points: Points,
  shares_pages: Bool = false,
  marks_continued: Bool = false,
) -> Magazine {
  lay_out(Zine {
    cover: Cover { title: "Crumbs", subtitle: none, back: "Bye" },
    printing: Printing { sheet, flip: :short_edge, points },
    pieces: copy listed,
    shares_pages,
    marks_continued,
  })
}

// Returns the groups of rows that have a gap or a page break between them.
fn clusters(pages: [Page]) -> List<List<Line>> {
  pages
    .flat_map(page => page.lines.split_where(line => line.text == "").map(lines => copy lines))
    .filter(lines => not lines.is_empty())
}

// Tracing each word

// Every word of these is unique, and they fit on any paper.
fn traceable(drawn: [Form]) -> List<Form> {
  forms = drawn.filter(form => {
    form is :long_story(_, _) | :long_poem(_, _) | :picture
      or form is :spread_picture | :spread_poem | :filler
  })

  copy forms.first_items(12)
}

fn Page.words(self) -> List<Text> {
  @lines.flat_map(line => line.text.words().map(word => "{word}"))
}

fn Magazine.page_with_title(self, id: Int) -> Int {
  1 + (@pages.find_where(page => page.lines.first()?.text == "T{id}") else panic("it's missing"))
}

fn Magazine.listed_page(self, id: Int) -> Int? {
  entry =
    try @pages.flat_map(page => page.lines).first_where(line => line.text.starts_with("T{id} ."))
  entry.text.words().last()?.to_int()
}

fn check_by_tracing(forms: [Form], sheet: Sheet, points: Points) {
  listed = distinct_pieces(forms.map(form => Draft { form }))
  magazine = laid_out(listed, sheet, points)
  grid = magazine.grid
  for page in magazine.pages {
    expect page.lines.size <= grid.rows
    expect page.lines.all(
      line => unicode.display_width(line.text) * line.style.scale <= grid.columns
    )
  }

  var written = List<Text>()
  for id, form in forms {
    if form is :filler {
      expect magazine.listed_page(id) is none
      continue
    }

    start = magazine.page_with_title(id)
    expect magazine.listed_page(id) == start
    if form is :spread_picture | :spread_poem { expect start % 2 == 0 }
    if form is :spread_picture {
      expect frame_parts(magazine.pages[start - 1..=start]) == [[:left_half], [:right_half]]
    }

    if listed[id].body is :story(body) | :poem(body) {
      for word in body.words() { written.push(word) }
    }

    if form is :long_poem(stanzas, size) and size <= grid.rows {
      for group in 0..stanzas {
        lines = unique_lines(id, group, size)
        page =
          magazine.pages.first_where(each => each.words().has(lines[0])) else panic("it's lost")
        expect page.words().has(lines[size - 1])
      }
    }
  }

  expect magazine.pages.flat_map(page => page.words()).filter(word => word.starts_with("w"))
    == written
  without_fillers = listed.filter(each => each.role != :filler)
  expect laid_out(without_fillers, sheet, points).pages.size == magazine.pages.size
}

test "the rules hold on any paper" (drawn: List<Form>, sheet: Sheet, points: Points) {
  check_by_tracing(traceable(drawn), sheet, points)
}

test "the rules hold on the smallest page" (drawn: List<Form>) {
  check_by_tracing(traceable(drawn), :a5, 24)
}

test "the contents list is right as it grows to many pages and three digits" {
  count = each(1..45)
  check_by_tracing(
    List.filled_by(count, at => if at % 3 == 0 { :picture } else { :spread_poem }),
    :a5,
    24,
  )
}

test "fillers that aren't needed are reported" {
  listed = distinct_pieces(
    List.filled(2, Draft { form: :picture }) + List.filled(4, Draft { form: :filler })
  )
  magazine = laid_out(listed, :a4, 10)
  expect magazine.sheets() == 2 and magazine.blank_pages == 0
  expect magazine.unused_fillers.map(filler => filler.title) == ["T5"]
}

// Reading from the contents list

// These may repeat a title, a stanza or a whole piece, so nothing can be found by searching for it.
fn repeatable(drawn: [Draft]) -> List<Draft> {
  first_with(
    drawn,
    12,
    form => form is :refrains(_) | :picture | :spread_picture | :spread_refrains,
  )
}

fn typed_stanzas(listed: Piece) -> List<Text> {
  :poem(text) = listed.body else return []
  text.split_text("\n\n").map(stanza => "{stanza}")
}

fn unspaced(text: Str) -> Text { text.replace(" ", "") }

fn styled(lines: [Line], style: Style) -> Text {
  unspaced(lines.filter(line => line.style == style).map(line => line.text).join(""))
}

fn check_by_reading(drawn: [Draft], sheet: Sheet, points: Points) {
  listed = drawn.map(draft => piece(draft, 1))  // With one id, equal drafts are equal pieces.
  magazine = laid_out(listed, sheet, points)
  inside = magazine.pages[1..magazine.pages.size - 1]
  expect inside
    .flat_map(page => page.lines)
    .all(line => unicode.display_width(line.text) <= magazine.grid.columns)

  entries = clusters(inside)[1..drawn.size + 1]
  starts = entries.map(entry => {
    last = entry.last_where(line => line.style == :plain) else panic("the entry has no title")
    last.text.words().last()?.to_int() else panic("the entry has no page number")
  }) + [magazine.pages.size]

  expect clusters(magazine.pages[1..starts[0] - 1]).size == 1 + drawn.size

  for at, draft in drawn {
    title = unspaced(draft.title.text)
    credit = unspaced(draft.credit.printed)
    expect styled(entries[at], :plain).replace(".", "") == "{title}{starts[at]}"
    expect styled(entries[at], :italic) == credit

    // From its own page to the next piece's, there's its heading, its stanzas and nothing else.
    pages = magazine.pages[starts[at] - 1..starts[at + 1] - 1]
    found = clusters(pages)
    expect pages[0].lines.starts_with(found[0])
    expect (styled(found[0], :bold), styled(found[0], :italic), styled(found[0], :plain))
      == (title, credit, "")
    expect found[1..].map(lines => lines.map(line => line.text).join("\n"))
      == typed_stanzas(listed[at])
    if listed[at].role == :spread { expect starts[at] % 2 == 0 }
    if draft.form == :spread_picture {
      expect frame_parts(pages[..2]) == [[:left_half], [:right_half]]
    }
  }
}

test "the contents lead to each piece and its bylines, on any paper" (
  drawn: Drafts,
  sheet: Sheet,
  points: Points,
) {
  check_by_reading(repeatable(drawn), sheet, points)
}

test "the contents lead to each piece and its bylines, on the smallest page" (drawn: Drafts) {
  check_by_reading(repeatable(drawn), :a5, 24)
}

test "equal spreads and refrains are each placed well, as the contents list rewraps" {
  spread = Draft { title: :wrapped, credit: :both, form: :spread_picture }
  poem = Draft { title: :one_word, credit: :sam, form: :refrains([4, 4, 4, 9, 4]) }
  count = each(1..40)
  check_by_reading(List.filled_by(count, at => if at % 2 == 0 { spread } else { poem }), :a5, 24)
}

// Comparing with a slow model, which fills pages a row at a time. It shares only the wrapping of a
// line with the program.

// The model has no bylines, fillers or spreads of text.
fn modelled(drawn: [Draft]) -> List<Draft> {
  first_with(drawn, 14, form => {
    form is :story(_) | :pasted_story(_) | :haiku(_) | :poem(_)
      or form is :small_picture(_, _) | :picture | :spread_picture
  })
}

// A row of a frame is "#" and its picture's title. `owners` has the pieces that are on the page.
data Leaf { rows: List<Text> = [], owners: List<Int> = [] }

fn write_row(edit leaves: List<Leaf>, row: Str, id: Int) {
  edit leaf = leaves[leaves.size - 1]
  leaf.rows.push(row)
  leaf.owners.push_unique(id)
}

// Returns the rows that a later page of the piece begins with.
fn model_mark(listed: Piece, grid: Grid) -> List<Text> {
  named = "{listed.title else panic("it has a title")} (continued)"
  [if named.size > grid.columns { "(continued)" } else { named }, ""]
}

// Returns the piece's heading, and then its stanzas, its paragraphs, or its frame and caption.
fn model_groups(listed: Piece, grid: Grid) -> List<List<Text>> {
  title = listed.title else panic("it has a title")
  head = wrap.prose(title, grid.columns)
  [head] + match listed.body {
    :story(body) => body.split_text("\n\n").flat_map(group => {
      parts: List<Str> = if group.lines().any(line => line.size > 100) {
        group.lines()
      } else {
        [group]
      }

      parts.map(part => wrap.prose(part, grid.columns))
    })
    :poem(body) => body.split_text("\n\n").map(group => {
      group.lines().flat_map(line => wrap.verse(line, grid.columns))
    })
    :picture(caption, height) => {
      var rows = grid.rows - head.size - 1
      if height is some(wanted) {
        rows = 3
        while rows * grid.row_height < 100 * wanted { rows += 1 }
      }

      var groups: List<List<Text>> = [List.filled(rows, "#{title}")]
      if caption is some(words) { groups.push(wrap.prose(words, grid.columns)) }
      groups
    }
  }
}

// Returns the pages after the `front` ones, or none if a picture doesn't fit.
fn model(drawn: [Draft], front: Int, is_marked: Bool, grid: Grid) -> List<Leaf>? {
  var leaves = List<Leaf>()
  for id, listed in distinct_pieces(drawn) {
    groups = model_groups(listed, grid)
    whole = groups.sum(group => group.size) + groups.size - 1
    is_picture = listed.body is :picture(_, _)
    is_story = listed.body is :story(_)
    if is_picture and whole > grid.rows { return none }

    least = groups.map(group => if is_story or group.size > grid.rows {
      min(group.size, 2)
    } else {
      group.size
    })

    opening = if not is_story and whole <= grid.rows {
      whole
    } else {
      groups[0].size + 1 + least[1]
    }

    follows = id > 0
      and not listed.starts_page
      and drawn[id - 1..id + 1].all(each => each.form is not :picture | :spread_picture)
      and leaves[leaves.size - 1].rows.size + 2 + opening <= grid.rows
    if follows {
      for _ in 0..2 { write_row(edit leaves, "", id) }
    } else {
      if listed.role == :spread and (front + leaves.size) % 2 == 0 { leaves.push(Leaf {}) }
      leaves.push(Leaf {})
    }

    mark = if is_marked { model_mark(listed, grid) } else { [] }
    for at, group in groups {
      if at > 0 {
        if leaves[leaves.size - 1].rows.size + 1 + least[at] <= grid.rows {
          write_row(edit leaves, "", id)
        } else {
          // The mark may not split a stanza that fits on a page.
          var above = copy mark
          while above.size + least[at] > grid.rows { _ = above.pop() }
          leaves.push(Leaf { rows: above })
        }
      }

      for row in group {
        if leaves[leaves.size - 1].rows.size == grid.rows { leaves.push(Leaf { rows: mark }) }
        write_row(edit leaves, row, id)
      }
    }

    if listed.role == :spread {
      leaves.push(Leaf { rows: List.filled(groups[0].size + 1, "") + groups[1] })
    }
  }

  while (front + leaves.size + 1) % 4 != 0 { leaves.push(Leaf {}) }
  leaves
}

// A frame may cover neither text nor another frame.
fn Page.framed_rows(self) -> List<Text> {
  var rows = @lines.map(line => line.text)
  for frame in @frames {
    rows.grow_to(max(rows.size, frame.first_row + frame.rows), "")
    for row in frame.first_row..frame.first_row + frame.rows {
      expect rows[row] == ""
      rows[row] = "#{frame.title else ""}"
    }
  }

  rows
}

fn check_by_model(drawn: [Draft], sheet: Sheet, points: Points, is_marked: Bool = false) {
  if drawn.is_empty() { return }  // `zine.parse` refuses a list with no pieces.
  grid = paper.grid(sheet, points)
  listed = distinct_pieces(drawn)
  magazine = laid_out(
    listed,
    sheet,
    points,
    shares_pages: true,
    marks_continued: is_marked,
  ) catch _ {
    expect model(drawn, 2, is_marked, grid) is none
    return
  }

  // Only the contents list has dots that lead to a number.
  front = 1
    + (magazine.pages.find_last_where(
      page => page.lines.any(line => line.text.contains(". ") and line.text.contains(" ."))
    ) else 0)
  leaves = model(drawn, front, is_marked, grid) else panic("a picture doesn't fit")
  expect magazine.pages[front..magazine.pages.size - 1].map(page => page.framed_rows())
    == leaves.map(leaf => leaf.rows)

  numbered_leaves = List.filled_by(leaves.size, at => SharedPage {
    number: front + at + 1,
    lines: leaves[at].owners,
  })

  expect magazine.shared_pages == numbered_leaves.filter(page => page.lines.size > 1)

  entries = clusters(magazine.pages[1..front])[1..]
  expect entries.map(entry => entry.last()?.text.words().last()?.to_int())
    == listed.map(each => numbered_leaves.first_where(page => page.lines.has(each.line))?.number)
}

test "shared pages match the model, on any paper" (drawn: Drafts, sheet: Sheet, points: Points) {
  check_by_model(modelled(drawn), sheet, points)
}

test "shared pages match the model, on small pages" (drawn: Drafts) {
  check_by_model(modelled(drawn), :a5, each(12, 16, 20, 24))
}

test "marked pages match the model, on any paper" (drawn: Drafts, sheet: Sheet, points: Points) {
  check_by_model(modelled(drawn), sheet, points, is_marked: true)
}

test "marked pages match the model, on small pages" (drawn: Drafts) {
  check_by_model(modelled(drawn), :a5, each(12, 16, 20, 24), is_marked: true)
}
