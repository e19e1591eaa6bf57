// Sets one piece, as if nothing else were on its pages.
part proofs/typeset

import unicode
import ./flow { Block, all_lines, block_lines, inked }
import ./page { Frame, Line, Page, Style, begins_at, has_frames_within, is_tidy }
import ./paper { Grid, millimetre }
import ./sections { Problem }
import ./wrap { all_letters, letters }
import ./zine { Millimetres, Piece }

const min_picture_rows = 3

// In characters. A longer line of a story is taken to be a word processor's whole paragraph.
const max_typed_line = 100

// The piece begins on row `top`, and the rows above that are left empty. So is the `headroom` on
// its later pages, unless it's a spread or a filler.
pub fn piece_pages(piece: Piece, grid: Grid, top: Size = 0, headroom: Size = 0) -> List<Page> {
  claim if succeeds {
    match piece.role {
      :ordinary => result.size >= 1
      :spread => result.size == 2
      :filler => result.size == 1
    }
  }

  claim if succeeds {
    every page in result { is_tidy(page, grid.rows) }
  }

  // That leaves room for another piece above it, and says where one could begin below it.
  claim if succeeds and piece.role == :ordinary and top < grid.rows {
    begins_at(result[0], top) and has_frames_within(result[result.size - 1], 0)
  }

  // The pages have the title, the bylines and the text, letter for letter, and nothing else.
  claim if succeeds { line_letters(all_lines(result)) == piece_letters(piece) }
  claim if succeeds and top < grid.rows and heading(piece, grid).first() is some(title) {
    result[0].lines.get(top) == title
  }

  // A stanza that fits on one page is never split.
  claim if succeeds and piece.body is :poem(text) {
    keeps_whole(heading(piece, grid), stanzas(text, grid), grid.rows, result)
  }

  claim if succeeds and piece.role == :ordinary and piece.body is :poem(text) {
    if top + unbroken_rows(heading(piece, grid), stanzas(text, grid)) <= grid.rows {
      result.size == 1
    }
  }

  // Only a stanza that would otherwise be split takes rows from the headroom.
  claim if succeeds and piece.role == :ordinary {
    match piece.body {
      :story(_) => flow.have_headroom(result, headroom, [], grid.rows)
      :poem(text) => flow.have_headroom(result, headroom, stanzas(text, grid), grid.rows)
      :picture(_, _) => true
    }
  }

  claim if succeeds and piece.role == :ordinary {
    every index in 1..result.size { result[index].frames == [] }
  }

  // A picture has one frame on each of its pages, of the height that was asked for.
  claim if succeeds and piece.body is :picture(_, height) {
    (piece.role == :spread or result.size == 1) and every page in result {
      page.frames.size == 1 and has_height(page.frames[0].rows, height, grid)
    }
  }

  match piece.body {
    :story(text) => text_pages(piece, paragraphs(text, grid), grid, top, headroom)
    :poem(text) => text_pages(piece, stanzas(text, grid), grid, top, headroom)
    :picture(caption, height) => picture_pages(piece, caption, height, grid, top)
  }
}

// Returns how many rows have to be free for the piece to begin partway down a page.
pub fn opening_rows(piece: Piece, grid: Grid) -> Int {
  claim if succeeds and piece.body is :poem(text) {
    rows = unbroken_rows(heading(piece, grid), stanzas(text, grid))
    if rows <= grid.rows { result == rows }
  }

  head = heading(piece, grid).size
  body = match piece.body {
    :story(text) => paragraphs(text, grid)
    :poem(text) => stanzas(text, grid)
    :picture(_, _) => return piece_pages(piece, grid)[0].lines.size
  }

  whole = head + body.sum(block => 1 + block.lines.size)
  if piece.body is :poem(_) and whole <= grid.rows { return whole }
  first = body.first() else panic("an empty contribution is refused")
  head + 1 + flow.rows_needed(first, grid.rows)
}

// Returns the piece's bylines as one phrase, which is empty if it has none.
pub fn credit(piece: Piece) -> Text {
  claim letters(result) == credit_letters(piece)

  piece.bylines.map(byline => byline.text).join(" & ")
}

pub fn prose_lines(text: Str, style: Style, columns: wrap.Columns) -> List<Line> {
  claim line_letters(result) == letters(text)

  wrapped = wrap.prose(text, columns)
  lines = wrapped.map(line => Line { text: line, style })
  proof same_texts(lines, wrapped)
  lines
}

pub fn heading(piece: Piece, grid: Grid) -> List<Line> {
  claim line_letters(result) == letters(piece.title else "") + credit_letters(piece)

  prose_lines(piece.title else "", :bold, grid.columns)
    + prose_lines(credit(piece), :italic, grid.columns)
}

fn lowered(lines: [Line], top: Size) -> List<Line> {
  claim line_letters(result) == line_letters(lines) and inked(result) == inked(lines)
  claim result.size == top + lines.size and result[top..] == lines
  claim every row in 0..top { result[row] == Line {} }

  proof no_letters(List.filled(top, Line {}))
  List.filled(top, Line {}) + lines
}

// Returns the groups of lines between blank lines.
fn groups(text: Str) -> List<List<Text>> {
  claim result == typed_groups(text)

  var found = List<List<Text>>(), follows_blank = true
  spec lines = text.lines()
  for done, line in text.lines() {
    // The groups so far are those of the lines so far, though the last one may still grow.
    invariant found == between_blanks(lines[..done])
    invariant follows_blank == (done == 0 or is_blank_line(lines[done - 1]))

    proof one_more_line(lines[..done], line)
    is_blank = sections.looks_blank(line)
    if not is_blank {
      if follows_blank { found.push([]) }
      found[found.size - 1].push(line)
    }

    follows_blank = is_blank
  }

  found
}

fn paragraphs(text: Str, grid: Grid) -> List<Block> {
  claim line_letters(block_lines(result)) == text_letters(text)
  claim every block in result { not block.is_kept_together }

  by_group = groups(text).map(typed => group_paragraphs(typed, grid))
  proof lines_have_the_text(by_group.map(blocks => block_lines(blocks)), text)
  proof flat_map_twice(by_group, blocks => blocks, block => block.lines)
  by_group.flat_map(blocks => blocks)
}

// Lines are run together, unless one is so long that each has to be a paragraph.
fn group_paragraphs(typed: [Text], grid: Grid) -> List<Block> {
  claim line_letters(block_lines(result)) == all_letters(typed)
  claim every block in result { not block.is_kept_together }

  proof wrap.joining_keeps_letters(typed, " ")
  if typed.any(line => unicode.trim(line).char_count() > max_typed_line) {
    blocks = typed.map(line => paragraph(line, grid))
    proof flat_map_twice(blocks, block => block.lines, line => letters(line.text))
    proof flat_map_same(blocks, block => line_letters(block.lines), typed, line => letters(line))
    blocks
  } else {
    [paragraph(typed.join(" "), grid)]
  }
}

fn paragraph(text: Str, grid: Grid) -> Block {
  claim line_letters(result.lines) == letters(text) and not result.is_kept_together

  Block { lines: prose_lines(text, :plain, grid.columns), is_kept_together: false }
}

pub fn stanzas(text: Str, grid: Grid) -> List<Block> {
  claim line_letters(block_lines(result)) == text_letters(text)
  claim result.size == typed_groups(text).size
  claim every at, typed in typed_groups(text) {
    result[at].is_kept_together and line_letters(result[at].lines) == all_letters(typed)
  }

  claim every at, typed in typed_groups(text) {
    result[at].lines == verse_lines(typed, grid.columns)
  }

  blocks = groups(text)
    .map(typed => Block { lines: verse_lines(typed, grid.columns), is_kept_together: true })
  spec by_group = blocks.map(block => block.lines)
  proof lines_have_the_text(by_group, text)
  proof flat_map_same(by_group, lines => lines, blocks, block => block.lines)
  blocks
}

fn verse_lines(typed: [Text], columns: wrap.Columns) -> List<Line> {
  claim line_letters(result) == all_letters(typed)

  // If no line is too wide, each has one row, with its indent and its spacing.
  claim if every line in typed {
    unicode.display_width(wrap.without_end_spaces(wrap.expand_tabs(line))) <= columns
  } {
    result.size == typed.size and every at, line in typed {
      result[at].text == wrap.without_end_spaces(wrap.expand_tabs(line))
    }
  }

  wrapped = typed.flat_map(line => wrap.verse(wrap.expand_tabs(line), columns))
  lines = wrapped.map(line => Line { text: line })
  proof same_texts(lines, wrapped)
  spec each_wrapped = typed.map(line => wrap.verse(wrap.expand_tabs(line), columns))
  proof one_row_each(each_wrapped)
  proof flat_map_twice(each_wrapped, texts => texts, line => letters(line))
  proof flat_map_same(each_wrapped, texts => all_letters(texts), typed, line => letters(line))
  lines
}

fn text_pages(piece: Piece, body: [Block], grid: Grid, top: Size, headroom: Size) -> List<Page> {
  claim if succeeds {
    line_letters(all_lines(result))
      == line_letters(heading(piece, grid)) + line_letters(block_lines(body))
  }

  claim if succeeds and body.all(block => block.is_kept_together) {
    keeps_whole(heading(piece, grid), body, grid.rows, result)
  }

  claim if succeeds {
    every page in result { is_tidy(page, grid.rows) }
  }

  claim if succeeds and top < grid.rows {
    begins_at(result[0], top)
      and if heading(piece, grid).first() is some(title) { result[0].lines.get(top) == title }
  }

  claim if succeeds and piece.role == :ordinary {
    (every page in result { page.frames == [] })
      and flow.have_headroom(result, headroom, body, grid.rows)
      and if top + unbroken_rows(heading(piece, grid), body) <= grid.rows { result.size == 1 }
  }

  var blocks: List<Block> = [
    Block { lines: lowered(heading(piece, grid), top), is_kept_together: true },
  ]
  blocks.extend(body)
  var pages = flow.flow(blocks, grid.rows, if piece.role == :ordinary { headroom } else { 0 })
  spec flowed = pages
  spec head = blocks[0].lines

  // The empty rows above the title stay on the first page, with the title below them.
  prove if top < grid.rows {
    begins_at(pages[0], top)
      and if heading(piece, grid).first() is some(title) { pages[0].lines.get(top) == title }
  }

  proof empty_rows_have_no_letters(block_lines(blocks))
  prove every at, stanza in body {
    if stanza.is_kept_together and stanza.lines.size <= grid.rows {
      flow.is_whole_after(inked(head + block_lines(body[..at])), stanza.lines, pages)
    }
  } by {
    prove blocks[at + 1] == stanza and blocks[..at + 1] == [blocks[0]] + body[..at]
  }

  match piece.role {
    :ordinary => {}
    :spread => {
      if pages.size > 2 { fail too_long(piece, "a spread has two pages", pages.size) }
      if pages.size == 1 {
        pages.push(Page { frames: [Frame { first_row: 0, rows: grid.rows, part: :whole }] })

        // The added page moves no stanza.
        prove every at, stanza in body {
          if flow.is_whole_after(inked(head + block_lines(body[..at])), stanza.lines, flowed) {
            flow.is_whole_after(inked(head + block_lines(body[..at])), stanza.lines, pages)
          }
        }
      }
    }
    :filler => if pages.size > 1 { fail too_long(piece, "a filler has one page", pages.size) }
  }

  pages
}

fn too_long(piece: Piece, rule: Str, pages: Int) -> Problem {
  Problem { line: piece.line, message: "{rule}, but this one needs {pages}" }
}

fn picture_pages(
  piece: Piece,
  caption: Text?,
  height: Millimetres?,
  grid: Grid,
  top: Size,
) -> List<Page> {
  claim if succeeds {
    line_letters(all_lines(result)) == line_letters(heading(piece, grid)) + letters(caption else "")
  }

  claim if succeeds {
    begins_at(result[0], top)
      and result[0].lines.size >= 1
      and if heading(piece, grid).first() is some(title) { result[0].lines.get(top) == title }
  }

  claim if succeeds {
    every page in result {
      is_tidy(page, grid.rows)
        and page.frames.size == 1
        and has_height(page.frames[0].rows, height, grid)
    }
  }

  var above = heading(piece, grid), below = prose_lines(caption else "", :plain, grid.columns)
  if not above.is_empty() { above.push(Line {}) }
  if not below.is_empty() { below.insert(0, Line {}) }
  above = lowered(above, top)

  rows = frame_rows(piece, height, grid.rows - above.size - below.size, grid)
  proof no_letters(List.filled(rows, Line {}))
  prove line_letters(above) == line_letters(heading(piece, grid))
  prove line_letters(below) == letters(caption else "")
  lines = above + List.filled(rows, Line {}) + below
  frame = Frame { first_row: above.size, rows, part: :whole, title: piece.title }
  if piece.role != :spread { return [Page { lines, frames: [frame] }] }
  [
    Page { lines, frames: [Frame { ..frame, part: :left_half }] },
    Page { frames: [Frame { ..frame, part: :right_half }] },
  ]
}

// A picture with no height takes all of the `room`, which is in rows.
fn frame_rows(piece: Piece, height: Millimetres?, room: Int, grid: Grid) -> Int {
  claim if succeeds { result <= room and has_height(result, height, grid) }

  if room < min_picture_rows {
    fail Problem {
      line: piece.line,
      message: "the title and caption leave no room for the picture",
    }
  }

  wanted = height else return room
  greatest = room * grid.row_height / millimetre
  if wanted > greatest {
    fail Problem {
      line: piece.line,
      message: "this picture is too tall for its page; the greatest 'height' that fits is {greatest}",
    }
  }

  max((wanted * millimetre).ceil_div(grid.row_height), min_picture_rows)
}

// It's the fewest rows that are that many millimetres tall, but never fewer than three.
spec fn has_height(rows: Int, height: Millimetres?, grid: Grid) -> Bool {
  rows >= 3
    and if height is some(wanted) {
      rows * grid.row_height >= 100 * wanted
        and (rows == 3 or (rows - 1) * grid.row_height < 100 * wanted)
    }
}

// This is how tall a text is with no page break.
pub spec fn unbroken_rows(head: [Line], body: [Block]) -> Int {
  head.size + flow.rows_with_gaps(body)
}

pub spec fn line_letters(lines: [Line]) -> [Int] { lines.flat_map(line => letters(line.text)) }

pub spec fn piece_letters(piece: Piece) -> [Int] {
  body = match piece.body {
    :story(text) | :poem(text) => text_letters(text)
    :picture(caption, _) => letters(caption else "")
  }

  letters(piece.title else "") + credit_letters(piece) + body
}

pub spec fn credit_letters(piece: Piece) -> [Int] {
  letters(piece.bylines.map(byline => byline.text).join(" & "))
}

spec fn text_letters(text: Str) -> [Int] {
  text.lines().filter(line => not is_blank_line(line)).flat_map(line => letters(line))
}

// The stanzas or paragraphs, as the contributor typed them.
spec fn typed_groups(text: Str) -> [[Text]] { between_blanks(text.lines()) }

spec fn between_blanks(lines: [Text]) -> [[Text]] {
  lines.split_where(line => is_blank_line(line)).filter(group => group.size > 0)
}

// The contributor sees nothing on it. U+2800 is a braille cell with no dots.
spec fn is_blank_line(line: Str) -> Bool {
  line.char_list()
    .all(char => char.is_space() or unicode.is_default_ignorable(char) or char == '\u{2800}')
}

// Each stanza that fits is whole on one page, straight after the heading and the earlier stanzas.
pub spec fn keeps_whole(head: [Line], verses: [Block], rows: Int, pages: [Page]) -> Bool {
  every at, stanza in verses {
    if stanza.lines.size <= rows {
      flow.is_whole_after(inked(head + block_lines(verses[..at])), stanza.lines, pages)
    }
  }
}
