// Lays out a whole zine, from cover to cover.
import ./binding { Run }
import ./contents { Entry }
import ./covers
import ./page { Page }
import ./paper { Grid }
import ./typeset
import ./zine { Piece, Zine }
import ./folding

pub data Magazine { grid: Grid, pages: List<Page>, blank_pages: Int, unused_fillers: List<Piece> }

pub fn lay_out(zine: Zine) -> Magazine {
  claim if succeeds { result.pages.size >= 4 and result.pages.size % 4 == 0 }

  grid = paper.grid(zine.printing.sheet, zine.printing.points)
  listed = zine.pieces.filter(piece => piece.role != :filler)
  fillers = zine.pieces.filter(piece => piece.role == :filler)
  runs = listed.map(piece => Run {
    pages: typeset.piece_pages(piece, grid),
    is_spread: piece.role == :spread,
  })

  filler_pages = fillers.flat_map(piece => typeset.piece_pages(piece, grid))

  front = [covers.front(zine.cover, grid)] + contents_pages(listed, runs, grid)
  book = binding.bind(front, runs, filler_pages, covers.back(zine.cover, grid))
  Magazine {
    grid,
    pages: book.pages,
    blank_pages: book.blank_pages,
    unused_fillers: copy fillers[book.fillers_used..],
  }
}

// The page numbers depend on how long the list is, and its length depends on how wide they are. So
// this sets pages aside for it until it fits them.
fn contents_pages(listed: [Piece], runs: [Run], grid: Grid) -> List<Page> {
  var reserved = 1
  loop {
    starts = binding.first_pages(runs, 1 + reserved)
    var pages = contents.pages(entries(listed, starts), grid)
    if pages.size <= reserved {
      pages.grow_to(reserved, Page {})
      return pages
    }

    reserved = pages.size
  }
}

fn entries(listed: [Piece], starts: [Int]) -> List<Entry> {
  List.filled_by(listed.size, at => Entry {
    title: listed[at].title else panic("only a filler may have no title"),
    credit: typeset.credit(listed[at]),
    page: starts[at],
  })
}

pub fn Magazine.sheets(self) -> Int { @pages.size / folding.pages_per_sheet }

// Covers and blank pages have no page number printed on them.
pub fn Magazine.shows_number(self, number: Int) -> Bool {
  1 < number < @pages.size and @pages[number - 1] != Page {}
}
