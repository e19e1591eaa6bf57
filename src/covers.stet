// Sets the front and back covers.
import unicode
import ./page { Line, Page }
import ./paper { Grid }
import ./sections { Problem }
import ./typeset { line_letters, prose_lines }
import ./wrap { letters }
import ./zine { Cover }

// The title is a banner if it can be one without breaking a word or running off the page.
pub fn front(cover: Cover, grid: Grid) -> Page {
  claim if succeeds {
    line_letters(result.lines) == letters(cover.title) + letters(cover.subtitle else "")
  }

  claim if succeeds { result.lines.size <= grid.rows and result.frames == [] }

  var subtitle = prose_lines(cover.subtitle else "", :plain, grid.columns)
  if not subtitle.is_empty() { subtitle.insert(0, Line {}) }

  columns = grid.columns / 2
  large = prose_lines(cover.title, :banner, columns)
  banner = large.flat_map(line => [Line {}, line])
  proof spacing_adds_no_letters(large)
  prove line_letters(subtitle) == letters(cover.subtitle else "")
  is_banner = banner.size + subtitle.size <= grid.rows
    and unicode.words(cover.title).all(word => unicode.display_width(word) <= columns)
  title = if is_banner { banner } else { prose_lines(cover.title, :bold, grid.columns) }
  centred(title + subtitle, grid, "the title and subtitle don't fit on the front cover")
}

pub fn back(cover: Cover, grid: Grid) -> Page {
  claim if succeeds { line_letters(result.lines) == letters(cover.back else "") }

  text = cover.back else return Page {}
  centred(prose_lines(text, :plain, grid.columns), grid, "'back' doesn't fit on the back cover")
}

fn centred(lines: [Line], grid: Grid, if_too_long: Str) -> Page {
  claim if succeeds { line_letters(result.lines) == line_letters(lines) }
  claim if succeeds { result.lines.size <= grid.rows and result.frames == [] }

  if lines.size > grid.rows { fail Problem { line: none, message: if_too_long } }
  above = List.filled((grid.rows - lines.size) / 3, Line {})
  below = lines.map(line => Line { ..line, is_centred: true })
  proof flat_map_same(below, line => letters(line.text), lines, line => letters(line.text))
  Page { lines: above + below }
}

proof fn spacing_adds_no_letters(lines: [Line]) {
  claim line_letters(lines.flat_map(line => [Line {}, line])) == line_letters(lines)
}
