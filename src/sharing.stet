// Decides which pieces begin on the page where the piece before them ended.
import ./binding { Run }
import ./paper { Grid }
import ./typeset
import ./zine { Piece }

const gap_rows = 2

// `lines` are where its pieces' headings are in the list.
pub data SharedPage { number: Int, lines: List<Int> }

// Sets each of the listed pieces, in order.
pub fn runs(listed: [Piece], shares_pages: Bool, grid: Grid) -> List<Run> {
  var set = List<Run>()
  for at, piece in listed {
    top = if shares_pages and at > 0 and may_follow(piece, listed[at - 1]) {
      first_row(piece, set[at - 1].bottom(), grid)
    } else {
      0
    }

    pages = typeset.piece_pages(piece, grid, top)
    set.push(Run { pages, is_spread: piece.role == :spread, top })
  }

  set
}

fn may_follow(piece: Piece, earlier: Piece) -> Bool {
  not piece.starts_page and may_share(piece) and may_share(earlier)
}

fn may_share(piece: Piece) -> Bool {
  piece.role == :ordinary and piece.body is not :picture(_, none)
}

// Returns 0, which is the top of a new page, if the piece's opening doesn't fit below `used` rows.
fn first_row(piece: Piece, used: Size, grid: Grid) -> Size {
  top = used + gap_rows
  if top + typeset.opening_rows(piece, grid) <= grid.rows { top } else { 0 }
}

// `starts` has the page on which each piece begins.
pub fn shared_pages(listed: [Piece], set: [Run], starts: [Int]) -> List<SharedPage> {
  var pages = List<SharedPage>()
  for at, run in set {
    if run.top == 0 { continue }
    if pages.last()?.number != starts[at] {
      pages.push(SharedPage { number: starts[at], lines: [listed[at - 1].line] })
    }

    pages[pages.size - 1].lines.push(listed[at].line)
  }

  pages
}
