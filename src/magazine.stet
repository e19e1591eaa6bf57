// Lays out a whole zine, from cover to cover.
import ./binding { Run }
import ./contents { Entry }
import ./covers
import ./page { Page }
import ./paper { Grid }
import ./typeset
import ./zine { Piece, Zine }
import ./folding

pub data Magazine { grid: Grid, pages: List<Page>, blank_pages: Int, unused_fillers: List<Piece> }

pub fn lay_out(zine: Zine) -> Magazine {
  claim if succeeds { result.pages.size >= 4 and result.pages.size % 4 == 0 }

  // A spread always lands on facing pages.
  claim if succeeds {
    every piece in zine.pieces {
      if piece.role == :spread {
        are_facing(typeset.piece_pages(piece, result.grid), result.pages)
      }
    }
  }

  grid = paper.grid(zine.printing.sheet, zine.printing.points)
  listed = zine.pieces.filter(piece => piece.role != :filler)
  fillers = zine.pieces.filter(piece => piece.role == :filler)
  runs = listed.map(piece => Run {
    pages: typeset.piece_pages(piece, grid),
    is_spread: piece.role == :spread,
  })

  filler_pages = fillers.flat_map(piece => typeset.piece_pages(piece, grid))

  front = [covers.front(zine.cover, grid)] + contents_pages(listed, runs, grid)
  book = binding.bind(front, runs, filler_pages, covers.back(zine.cover, grid))
  prove every at in 0..listed.size {
    if listed[at].role == :spread { are_facing(runs[at].pages, book.pages) }
  } by {
    prove runs[at].is_spread and runs[at].pages.size == 2
    prove binding.is_printed_at(runs[at], book.first_pages[at], book.pages)
    prove book.pages[book.first_pages[at] - 1] == runs[at].pages[0]
    prove book.pages[book.first_pages[at]] == runs[at].pages[1]
  }

  Magazine {
    grid,
    pages: book.pages,
    blank_pages: book.blank_pages,
    unused_fillers: copy fillers[book.fillers_used..],
  }
}

// The page numbers depend on how long the list is, and its length depends on how wide they are. So
// this sets pages aside for it until it fits them.
fn contents_pages(listed: [Piece], runs: [Run], grid: Grid) -> List<Page> {
  var reserved = 1
  loop {
    starts = binding.first_pages(runs, 1 + reserved)
    var pages = contents.pages(entries(listed, starts), grid)
    if pages.size <= reserved {
      pages.grow_to(reserved, Page {})
      return pages
    }

    reserved = pages.size
  }
}

fn entries(listed: [Piece], starts: [Int]) -> List<Entry> {
  List.filled_by(listed.size, at => Entry {
    title: listed[at].title else panic("only a filler may have no title"),
    credit: typeset.credit(listed[at]),
    page: starts[at],
  })
}

pub fn Magazine.sheets(self) -> Int { @pages.size / folding.pages_per_sheet }

// Covers and blank pages have no page number printed on them.
pub fn Magazine.shows_number(self, number: Int) -> Bool {
  1 < number < @pages.size and @pages[number - 1] != Page {}
}

// With the front cover at index 0, a left-hand page has an odd index.
spec fn are_facing(pair: [Page], pages: [Page]) -> Bool {
  pair.size == 2 and any left in 0..pages.size - 1 {
    left % 2 == 1 and pages[left] == pair[0] and pages[left + 1] == pair[1]
  }
}
