// Sets one piece on pages of its own.
import unicode
import ./flow { Block }
import ./page { Frame, Line, Page, Style }
import ./paper { Grid }
import ./sections { Problem }
import ./wrap
import ./zine { Piece }

const min_picture_rows = 3

pub fn piece_pages(piece: Piece, grid: Grid) -> List<Page> {
  claim if succeeds {
    match piece.role {
      :ordinary => result.size >= 1
      :spread => result.size == 2
      :filler => result.size == 1
    }
  }

  match piece.body {
    :story(text) => text_pages(piece, paragraphs(text, grid), grid)
    :poem(text) => text_pages(piece, stanzas(text, grid), grid)
    :picture(caption) => picture_pages(piece, caption, grid)
  }
}

// Returns the piece's bylines as one phrase, which is empty if it has none.
pub fn credit(piece: Piece) -> Text { piece.bylines.map(byline => byline.text).join(" & ") }

pub fn prose_lines(text: Str, style: Style, columns: wrap.Columns) -> List<Line> {
  wrap.prose(text, columns).map(wrapped => Line { text: wrapped, style })
}

fn heading(piece: Piece, grid: Grid) -> List<Line> {
  prose_lines(piece.title else "", :bold, grid.columns)
    + prose_lines(credit(piece), :italic, grid.columns)
}

// Returns the groups of lines between blank lines.
fn groups(text: Str) -> List<List<Text>> {
  var found = List<List<Text>>(), follows_blank = true
  for line in text.lines() {
    is_blank = unicode.trim(line).is_empty()
    if not is_blank {
      if follows_blank { found.push([]) }
      found[found.size - 1].push(line)
    }

    follows_blank = is_blank
  }

  found
}

fn paragraphs(text: Str, grid: Grid) -> List<Block> {
  groups(text).map(typed => Block {
    lines: prose_lines(typed.join(" "), :plain, grid.columns),
    is_kept_together: false,
  })
}

fn stanzas(text: Str, grid: Grid) -> List<Block> {
  groups(text).map(typed => {
    wrapped = typed.flat_map(line => wrap.verse(wrap.expand_tabs(line), grid.columns))
    Block { lines: wrapped.map(line => Line { text: line }), is_kept_together: true }
  })
}

fn text_pages(piece: Piece, body: [Block], grid: Grid) -> List<Page> {
  var blocks: List<Block> = [Block { lines: heading(piece, grid), is_kept_together: true }]
  blocks.extend(body)
  var pages = flow.flow(blocks, grid.rows)
  match piece.role {
    :ordinary => {}
    :spread => {
      if pages.size > 2 { fail too_long(piece, "a spread has two pages", pages.size) }
      if pages.size == 1 {
        pages.push(Page { frame: Frame { first_row: 0, rows: grid.rows, part: :whole } })
      }
    }
    :filler => if pages.size > 1 { fail too_long(piece, "a filler has one page", pages.size) }
  }

  pages
}

fn too_long(piece: Piece, rule: Str, pages: Int) -> Problem {
  Problem { line: piece.line, message: "{rule}, but this one needs {pages}" }
}

fn picture_pages(piece: Piece, caption: Text?, grid: Grid) -> List<Page> {
  var above = heading(piece, grid), below = prose_lines(caption else "", :plain, grid.columns)
  if not above.is_empty() { above.push(Line {}) }
  if not below.is_empty() { below.insert(0, Line {}) }

  rows = grid.rows - above.size - below.size
  if rows < min_picture_rows {
    fail Problem {
      line: piece.line,
      message: "the title and caption leave no room for the picture",
    }
  }

  lines = above + List.filled(rows, Line {}) + below
  frame = Frame { first_row: above.size, rows, part: :whole }
  if piece.role != :spread { return [Page { lines, frame }] }
  [
    Page { lines, frame: Frame { ..frame, part: :left_half } },
    Page { frame: Frame { ..frame, part: :right_half } },
  ]
}
