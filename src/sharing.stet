// Decides which pieces begin on the page where the piece before them ended.
import ./binding { Run }
import ./flow
import ./page { Line, is_tidy }
import ./paper { Grid }
import ./typeset
import ./zine { Piece }

const gap_rows = 2

// `lines` are where its pieces' headings are in the list.
pub data SharedPage { number: Int, lines: List<Int> }

// Sets each of the listed pieces, in order.
pub fn runs(listed: [Piece], shares_pages: Bool, grid: Grid, headroom: Size = 0) -> List<Run> {
  proved require grid.rows >= 1 and every piece in listed { piece.role != :filler }
  claim if succeeds { result.size == listed.size and binding.can_be_bound(result) }
  claim if succeeds {
    every at, piece in listed {
      typeset.piece_pages(piece, grid, result[at].top, headroom) returns pages
        and result[at].pages == pages
        and result[at].is_spread == (piece.role == :spread)
        and result[at].top < grid.rows
        and shares_fairly(listed, result, shares_pages, at)
    }
  }

  // What `piece_pages` says of its pages holds for each run.
  claim if succeeds {
    every at, piece in listed {
      is_run_of(piece, typeset.heading(piece, grid), result[at], grid, headroom)
    }
  }

  claim if succeeds {
    every at, piece in listed {
      if piece.body is :poem(text) {
        typeset.keeps_whole(
          typeset.heading(piece, grid),
          typeset.stanzas(text, grid),
          grid.rows,
          result[at].pages,
        )
          and if piece.role == :ordinary {
            flow.have_headroom(result[at].pages, headroom, typeset.stanzas(text, grid), grid.rows)
          }
      }
    }
  }

  // Sharing never splits a poem that fits on one page.
  claim if succeeds {
    every at, piece in listed {
      if piece.role == :ordinary and piece.body is :poem(text) {
        rows = typeset.unbroken_rows(typeset.heading(piece, grid), typeset.stanzas(text, grid))
        if rows <= grid.rows { result[at].pages.size == 1 }
      }
    }
  }

  var set = List<Run>()
  for at, piece in listed {
    invariant set.size == at and binding.can_be_bound(set)

    // Each earlier run is its piece as `piece_pages` set it, which the rest follows from.
    invariant every done in 0..at {
      typeset.piece_pages(listed[done], grid, set[done].top, headroom) returns pages
        and set[done].pages == pages
    }

    invariant every done in 0..at {
      set[done].is_spread == (listed[done].role == :spread)
        and set[done].top < grid.rows
        and shares_fairly(listed, set, shares_pages, done)
    }

    invariant every done in 0..at {
      if listed[done].role == :ordinary and listed[done].body is :poem(text) {
        rows =
          typeset.unbroken_rows(typeset.heading(listed[done], grid), typeset.stanzas(text, grid))
        if rows <= grid.rows { set[done].pages.size == 1 }
      }
    }

    invariant every done in 0..at {
      is_run_of(listed[done], typeset.heading(listed[done], grid), set[done], grid, headroom)
    }

    invariant every done in 0..at {
      if listed[done].body is :poem(text) {
        typeset.keeps_whole(
          typeset.heading(listed[done], grid),
          typeset.stanzas(text, grid),
          grid.rows,
          set[done].pages,
        )
          and if listed[done].role == :ordinary {
            flow.have_headroom(set[done].pages, headroom, typeset.stanzas(text, grid), grid.rows)
          }
      }
    }

    top = if shares_pages and at > 0 and may_follow(piece, listed[at - 1]) {
      first_row(piece, set[at - 1].bottom(), grid)
    } else {
      0
    }

    pages = typeset.piece_pages(piece, grid, top, headroom)
    set.push(Run { pages, is_spread: piece.role == :spread, top })
  }

  set
}

fn may_follow(piece: Piece, earlier: Piece) -> Bool {
  not piece.starts_page and may_share(piece) and may_share(earlier)
}

fn may_share(piece: Piece) -> Bool {
  piece.role == :ordinary and piece.body is not :picture(_, none)
}

// Returns 0, which is the top of a new page, if the piece's opening doesn't fit below `used` rows.
fn first_row(piece: Piece, used: Size, grid: Grid) -> Size {
  top = used + gap_rows
  if top < grid.rows and top + typeset.opening_rows(piece, grid) <= grid.rows { top } else { 0 }
}

// `starts` has the page on which each piece begins.
pub fn shared_pages(listed: [Piece], set: [Run], starts: [Int]) -> List<SharedPage> {
  var pages = List<SharedPage>()
  for at, run in set {
    if run.top == 0 { continue }
    if pages.last()?.number != starts[at] {
      pages.push(SharedPage { number: starts[at], lines: [listed[at - 1].line] })
    }

    pages[pages.size - 1].lines.push(listed[at].line)
  }

  pages
}

pub spec fn is_run_of(piece: Piece, head: [Line], run: Run, grid: Grid, headroom: Int) -> Bool {
  run.pages.size >= 1
    and typeset.line_letters(flow.all_lines(run.pages)) == typeset.piece_letters(piece)
    and (every page in run.pages { is_tidy(page, grid.rows) })
    and (head.size == 0 or run.pages[0].lines.get(run.top) == head[0])
    and if piece.role == :spread {
      run.pages.size == 2
    } else {
      (piece.body is not :picture(_, _) or run.pages.size == 1)
        and (piece.body is not :story(_) or flow.have_headroom(run.pages, headroom, [], grid.rows))
        and every index in 1..run.pages.size { run.pages[index].frames == [] }
    }
}

// A piece begins partway down a page only where the list allows it, and two empty rows below the
// last.
pub spec fn shares_fairly(listed: [Piece], set: [Run], shares_pages: Bool, at: Int) -> Bool {
  if not (0 <= at < min(listed.size, set.size)) { return false }
  piece = listed[at]
  is_allowed = shares_pages
    and at > 0
    and not piece.starts_page
    and not stands_alone(piece)
    and not stands_alone(listed[at - 1])
  set[at].top == 0 or (is_allowed and set[at].top == set[at - 1].bottom() + 2)
}

spec fn stands_alone(piece: Piece) -> Bool {
  piece.role == :spread or (piece.body is :picture(_, height) and height is none)
}
