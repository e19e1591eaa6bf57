// Says at the top of a piece's later pages that it's continued from the page before.
import unicode
import ./binding { Run }
import ./page { Line, Page }
import ./paper { Grid }
import ./wrap { letters }
import ./zine { Piece }

// The "continued" row, and the empty row below it.
pub const headroom = 2

// The runs were set with `headroom`. A page has none if one stanza fills it, and then isn't marked.
pub fn mark(listed: [Piece], take runs: List<Run>, grid: Grid) -> List<Run> {
  proved require runs.size == listed.size
  claim result.size == listed.size
  claim every at, piece in listed { is_marked(piece, (old runs)[at], result[at]) }

  for at, piece in listed {
    // The earlier runs are marked, and the later ones are untouched.
    invariant every done in 0..at { is_marked(listed[done], (old runs)[done], runs[done]) }
    invariant every later in at..runs.size { runs[later] == (old runs)[later] }

    if piece.role == :ordinary { mark_run(edit runs[at], piece, grid) }
  }

  runs
}

fn mark_run(edit run: Run, piece: Piece, grid: Grid) {
  proved require piece.role == :ordinary
  claim is_marked(piece, old run, run)

  line = row(piece.title else panic("only a filler may have no title"), grid)
  for edit page in run.pages[1..] {
    if page.lines[0] == Line {} { page.lines[0] = line }
  }
}

// The title is spaced as it is in the piece's heading.
fn row(title: Str, grid: Grid) -> Line {
  claim names(result, title)

  proof wrap.words_have_all_letters(title)
  proof wrap.joining_keeps_letters(title.word_list(), " ")
  proof wrap.letters_add_up(title.word_list().join(" "), " (continued)")
  named = "{title.words().list().join(" ")} (continued)"

  // The added space is no letter.
  prove letters(" (continued)") == letters("(continued)") by {
    wrap.ascii_letters(" (continued)")
    wrap.ascii_letters("(continued)")
  }

  text: Text = if unicode.display_width(named) <= grid.columns { named } else { "(continued)" }
  Line { text, style: :italic }
}

// A later page of an ordinary piece names it in its first row, if that was left empty. Nothing else
// has changed, so there's no such row on a piece's first page, or on a spread.
pub spec fn is_marked(piece: Piece, unmarked: Run, run: Run) -> Bool {
  run.top == unmarked.top
    and run.is_spread == unmarked.is_spread
    and run.pages.size == unmarked.pages.size
    and every index, page in unmarked.pages {
      if piece.role == :ordinary and index > 0 and page.lines.first() == Line {} {
        has_mark(run.pages[index], page, piece.title else "")
      } else {
        run.pages[index] == page
      }
    }
}

spec fn has_mark(page: Page, unmarked: Page, title: Str) -> Bool {
  page.frames == unmarked.frames
    and page.lines.size == unmarked.lines.size
    and every at, line in page.lines {
      if at == 0 { names(line, title) } else { line == unmarked.lines[at] }
    }
}

// Spaces aren't compared.
spec fn names(line: Line, title: Str) -> Bool {
  line.text == "(continued)" or letters(line.text) == letters(title) + letters("(continued)")
}
