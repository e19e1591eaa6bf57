// Says at the top of a piece's later pages that it's continued from the page before.
import unicode
import ./binding { Run }
import ./page { Line }
import ./paper { Grid }
import ./zine { Piece }

// The "continued" row, and the empty row below it.
pub const headroom = 2

// The runs were set with `headroom`. A page has none if one stanza fills it, and then isn't marked.
pub fn mark(listed: [Piece], take runs: List<Run>, grid: Grid) -> List<Run> {
  for at, piece in listed {
    if piece.role != :ordinary { continue }
    line = row(piece.title else panic("only a filler may have no title"), grid)
    for edit page in runs[at].pages[1..] {
      if page.lines[0] == Line {} { page.lines[0] = line }
    }
  }

  runs
}

// The title is spaced as it is in the piece's heading.
fn row(title: Str, grid: Grid) -> Line {
  named = "{title.words().list().join(" ")} (continued)"
  text: Text = if unicode.display_width(named) <= grid.columns { named } else { "(continued)" }
  Line { text, style: :italic }
}
