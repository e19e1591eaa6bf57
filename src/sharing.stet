// Decides which pieces begin on the page where the piece before them ended.
import ./binding { Run }
import ./flow { Block }
import ./page { Line, is_tidy }
import ./paper { Grid }
import ./typeset
import ./zine { Piece }

const gap_rows = 2

// `lines` are where its pieces' headings are in the list.
pub data SharedPage { number: Int, lines: List<Int> }

// Sets each of the listed pieces, in order.
pub fn runs(listed: [Piece], shares_pages: Bool, grid: Grid, headroom: Size = 0) -> List<Run> {
  proved require grid.rows >= 1 and every piece in listed { piece.role != :filler }
  claim if succeeds { result.size == listed.size and binding.can_be_bound(result) }
  claim if succeeds {
    every at, piece in listed {
      is_run_of(piece, result[at], grid, headroom)
        and shares_fairly(listed, result, shares_pages, at)
    }
  }

  var set = List<Run>()
  for at, piece in listed {
    invariant set.size == at and binding.can_be_bound(set)
    invariant every done in 0..at { is_run_of(listed[done], set[done], grid, headroom) }
    invariant every done in 0..at { shares_fairly(listed, set, shares_pages, done) }

    top = if shares_pages and at > 0 and may_follow(piece, listed[at - 1]) {
      first_row(piece, set[at - 1].bottom(), grid)
    } else {
      0
    }

    pages = typeset.piece_pages(piece, grid, top, headroom)
    set.push(Run { pages, is_spread: piece.role == :spread, top })
  }

  set
}

fn may_follow(piece: Piece, earlier: Piece) -> Bool {
  not piece.starts_page and may_share(piece) and may_share(earlier)
}

fn may_share(piece: Piece) -> Bool {
  piece.role == :ordinary and piece.body is not :picture(_, none)
}

// Returns 0, which is the top of a new page, if the piece's opening doesn't fit below `used` rows.
fn first_row(piece: Piece, used: Size, grid: Grid) -> Size {
  top = used + gap_rows
  if top < grid.rows and top + typeset.opening_rows(piece, grid) <= grid.rows { top } else { 0 }
}

// `starts` has the page on which each piece begins.
pub fn shared_pages(listed: [Piece], set: [Run], starts: [Int]) -> List<SharedPage> {
  var pages = List<SharedPage>()
  for at, run in set {
    if run.top == 0 { continue }
    if pages.last()?.number != starts[at] {
      pages.push(SharedPage { number: starts[at], lines: [listed[at - 1].line] })
    }

    pages[pages.size - 1].lines.push(listed[at].line)
  }

  pages
}

// The run is the piece as `piece_pages` sets it, and keeps the rules for its kind of piece. Unlike
// a claim, a spec function has to say that the code that it calls returns.
spec fn is_run_of(piece: Piece, run: Run, grid: Grid, headroom: Size) -> Bool {
  typeset.piece_pages(piece, grid, run.top, headroom) returns pages
    and typeset.heading(piece, grid) returns _
    and run.pages == pages
    and has_pages_for_role(piece, run)
    and shows_piece(piece, typeset.heading(piece, grid), run, grid.rows)
    and match piece.body {
      :story(_) => is_story_run(run, grid.rows, headroom)
      :poem(text) => typeset.stanzas(text, grid) returns _
        and is_poem_run(
          typeset.heading(piece, grid),
          typeset.stanzas(text, grid),
          run,
          grid.rows,
          headroom,
        )
      :picture(_, _) => run.is_spread or run.pages.size == 1
    }
}

spec fn has_pages_for_role(piece: Piece, run: Run) -> Bool {
  run.is_spread == (piece.role == :spread)
    and if run.is_spread {
      run.pages.size == 2
    } else {
      every index in 1..run.pages.size { run.pages[index].frames == [] }
    }
}

// The title is on the run's top row, all of the text follows, and nothing overlaps or overflows.
spec fn shows_piece(piece: Piece, head: [Line], run: Run, rows: Int) -> Bool {
  run.top < rows
    and run.pages.size >= 1
    and (head.size == 0 or run.pages[0].lines.get(run.top) == head[0])
    and typeset.line_letters(flow.all_lines(run.pages)) == typeset.piece_letters(piece)
    and every page in run.pages { is_tidy(page, rows) }
}

spec fn is_story_run(run: Run, rows: Int, headroom: Int) -> Bool {
  run.is_spread or flow.have_headroom(run.pages, headroom, [], rows)
}

// A stanza that fits on one page isn't split, and nor is a whole poem that does.
spec fn is_poem_run(head: [Line], stanzas: [Block], run: Run, rows: Int, headroom: Int) -> Bool {
  typeset.keeps_whole(head, stanzas, rows, run.pages)
    and if not run.is_spread {
      flow.have_headroom(run.pages, headroom, stanzas, rows)
        and if typeset.unbroken_rows(head, stanzas) <= rows { run.pages.size == 1 }
    }
}

// A piece begins partway down a page only where the list allows it, and two empty rows below the
// last.
pub spec fn shares_fairly(listed: [Piece], set: [Run], shares_pages: Bool, at: Int) -> Bool {
  if not (0 <= at < min(listed.size, set.size)) { return false }
  piece = listed[at]
  is_allowed = shares_pages
    and at > 0
    and not piece.starts_page
    and not stands_alone(piece)
    and not stands_alone(listed[at - 1])
  set[at].top == 0 or (is_allowed and set[at].top == set[at - 1].bottom() + 2)
}

spec fn stands_alone(piece: Piece) -> Bool {
  piece.role == :spread or (piece.body is :picture(_, height) and height is none)
}
