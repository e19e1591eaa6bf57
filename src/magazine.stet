// Lays out a whole zine, from cover to cover.
import ./binding { Run }
import ./contents { Entry }
import ./continued
import ./covers
import ./flow
import ./page { Page, is_tidy }
import ./paper { Grid }
import ./sharing { SharedPage }
import ./typeset
import ./wrap
import ./zine { Piece, Zine }
import ./folding

pub data Magazine {
  grid: Grid,
  pages: List<Page>,
  blank_pages: Int,
  unused_fillers: List<Piece>,
  shared_pages: List<SharedPage>,
  contents_size: ProofOnly<Int>,   // in pages
  runs: ProofOnly<List<Run>>,      // one for each listed piece, in the editor's order
  unmarked: ProofOnly<List<Run>>,  // the same, before any "continued" rows are written
  starts: ProofOnly<List<Int>>,    // the page on which each of those begins
}

pub fn lay_out(zine: Zine) -> Magazine {
  claim if succeeds { result.pages.size >= 4 and result.pages.size % 4 == 0 }
  claim if succeeds {
    result.grid == paper.grid(zine.printing.sheet, zine.printing.points)
  }

  // Each listed piece has one run, and one page on which it starts.
  claim if succeeds {
    result.runs.size == listed_pieces(zine).size
      and result.starts.size == result.runs.size
      and result.unmarked.size == result.runs.size
  }

  // Each listed piece is between the covers, in the editor's order, and no two have the same row.
  claim if succeeds {
    every at, run in result.runs {
      result.starts[at] >= 3
        and run.pages.size >= 1
        and result.starts[at] + run.pages.size <= result.pages.size
        and every earlier in 0..at { binding.ends_before(result.runs, result.starts, earlier, at) }
    }
  }

  // Marking changes a piece only by writing "continued" in the empty first row of a later page,
  // and only if the list asks for that.
  claim if succeeds {
    every at, piece in listed_pieces(zine) {
      if zine.marks_continued {
        continued.is_marked(piece, result.unmarked[at], result.runs[at])
      } else {
        result.runs[at] == result.unmarked[at]
      }
    }
  }

  // Each piece's run is printed just as it was set and marked. Only the empty rows above its title
  // give way to other pieces.
  claim if succeeds {
    binding.can_be_bound(result.runs) and every at, piece in listed_pieces(zine) {
      result.unmarked[at].pages == typeset.piece_pages(
        piece,
        result.grid,
        result.runs[at].top,
        if zine.marks_continued { 2 } else { 0 },
      ) and binding.is_printed(result.runs, result.starts, result.pages, at, result.runs.size)
    }
  }

  // With `mark-continued`, every later page of a story or a poem has room for a "continued" row
  // and an empty row, unless a stanza that fits on the page needs one or both.
  claim if succeeds and zine.marks_continued {
    every at, piece in listed_pieces(zine) {
      pages = result.unmarked[at].pages
      if piece.role == :ordinary {
        match piece.body {
          :story(_) => flow.have_headroom(pages, 2, [], result.grid.rows)
          :poem(text) =>
            flow.have_headroom(pages, 2, typeset.stanzas(text, result.grid), result.grid.rows)
          :picture(_, _) => true
        }
      }
    }
  }

  // Apart from "continued" rows, a piece's pages have just its title, its bylines and its text,
  // letter for letter.
  claim if succeeds {
    every at, piece in listed_pieces(zine) {
      typeset.line_letters(flow.all_lines(result.unmarked[at].pages))
        == typeset.piece_letters(piece)
    }
  }

  // A piece's title is on the page where the piece is said to start.
  claim if succeeds {
    every at, piece in listed_pieces(zine) {
      if typeset.heading(piece, result.grid).first() is some(title) {
        result.pages[result.starts[at] - 1].lines.get(result.runs[at].top) == title
      }
    }
  }

  // A page is shared only as the list allows, and no picture is split.
  claim if succeeds {
    every at, piece in listed_pieces(zine) {
      sharing.shares_fairly(listed_pieces(zine), result.runs, zine.shares_pages, at)
        and if piece.role == :ordinary and piece.body is :picture(_, _) {
          result.runs[at].pages.size == 1
        }
    }
  }

  // A poem that fits on one page is never split.
  claim if succeeds {
    every at, piece in listed_pieces(zine) {
      if piece.role == :ordinary and piece.body is :poem(text) {
        rows = typeset.unbroken_rows(
          typeset.heading(piece, result.grid),
          typeset.stanzas(text, result.grid),
        )
        if rows <= result.grid.rows { result.runs[at].pages.size == 1 }
      }
    }
  }

  // A spread always lands on facing pages: an even one on the left, and the next on its right.
  claim if succeeds {
    every at, piece in listed_pieces(zine) {
      if piece.role == :spread {
        result.starts[at] % 2 == 0 and result.runs[at].pages.size == 2
      }
    }
  }

  // A stanza that fits on one page is never split.
  claim if succeeds {
    every at, piece in listed_pieces(zine) {
      if piece.body is :poem(text) {
        typeset.keeps_whole(
          typeset.heading(piece, result.grid),
          typeset.stanzas(text, result.grid),
          result.grid.rows,
          result.unmarked[at].pages,
        )
      }
    }
  }

  // The contents list is between the front cover and the first piece. It gives each piece's title,
  // the page on which it really starts, and its own bylines.
  claim if succeeds {
    1 <= result.contents_size <= result.pages.size - 2
      and (every start in result.starts { 1 + result.contents_size < start })
      and is_contents_of(
        listed_pieces(zine),
        result.starts,
        result.pages[1..1 + result.contents_size],
      )
  }

  // The covers have just their own text.
  claim if succeeds {
    typeset.line_letters(result.pages[0].lines)
        == wrap.letters(zine.cover.title) + wrap.letters(zine.cover.subtitle else "")
      and typeset.line_letters(result.pages[result.pages.size - 1].lines)
        == wrap.letters(zine.cover.back else "")
  }

  // Between the contents and the back cover, a page with no listed piece is blank, or is one whole
  // filler.
  claim if succeeds {
    every index in 1 + result.contents_size..result.pages.size - 1 {
      binding.is_in_a_run(index + 1, result.runs, result.starts, result.runs.size)
        or result.pages[index] == Page {}
        or is_a_filler(result.pages[index], zine)
    }
  }

  // No page has more rows than fit, and no frame covers text or another frame.
  claim if succeeds {
    every page in result.pages { is_tidy(page, result.grid.rows) }
  }

  grid = paper.grid(zine.printing.sheet, zine.printing.points)
  listed = zine.pieces.filter(piece => piece.role != :filler)
  fillers = zine.pieces.filter(piece => piece.role == :filler)
  headroom = if zine.marks_continued { continued.headroom } else { 0 }
  var runs = sharing.runs(listed, zine.shares_pages, grid, headroom)
  spec unmarked = runs
  if zine.marks_continued { runs = continued.mark(listed, runs, grid) }
  filler_pages = fillers.map(piece => typeset.piece_pages(piece, grid)[0])
  prove every at, page in filler_pages { is_a_filler(page, zine) and is_tidy(page, grid.rows) } by {
    prove typeset.piece_pages(fillers[at], grid) == [page]
    prove fillers[at].role == :filler and zine.pieces.has(fillers[at])
    prove typeset.line_letters(page.lines) == typeset.piece_letters(fillers[at])
  }

  front = [covers.front(zine.cover, grid)] + contents_pages(listed, runs, grid)
  prove every page in front { page.lines.size <= grid.rows and page.frames == [] }
  prove binding.are_tidy(front, runs, filler_pages, grid.rows)
  book = binding.bind(front, runs, filler_pages, covers.back(zine.cover, grid))
  prove book.pages[1..front.size] == front[1..]
  prove front[1..] == contents_pages(listed, runs, grid)
  Magazine {
    grid,
    pages: book.pages,
    blank_pages: book.blank_pages,
    unused_fillers: copy fillers[book.fillers_used..],
    shared_pages: sharing.shared_pages(listed, runs, book.first_pages),
    contents_size: proof_only(front.size - 1),
    runs: proof_only(runs),
    unmarked: proof_only(unmarked),
    starts: proof_only(book.first_pages),
  }
}

// The page numbers depend on how long the list is, and its length depends on how wide they are. So
// this sets pages aside for it until it fits them.
fn contents_pages(listed: [Piece], runs: [Run], grid: Grid) -> List<Page> {
  proved require listed.size == runs.size and binding.can_be_bound(runs)
  claim result.size >= 1
    and every page in result { page.lines.size <= grid.rows and page.frames == [] }
  claim is_contents_of(listed, binding.first_pages(runs, 1 + result.size), result)

  var reserved = 1
  loop {
    starts = binding.first_pages(runs, 1 + reserved)
    var pages = contents.pages(entries(listed, starts), grid)
    if pages.size <= reserved {
      spec written = pages
      pages.grow_to(reserved, Page {})
      prove flow.all_lines(pages[written.size..]) == []
      proof flat_map_same(
        entries(listed, starts),
        entry => contents.entry_letters(entry),
        range_list(0, listed.size),
        at => entry_for(listed[at], starts[at]),
      )
      return pages
    }

    reserved = pages.size
  }
}

fn entries(listed: [Piece], starts: [Int]) -> List<Entry> {
  List.filled_by(listed.size, at => Entry {
    title: listed[at].title else panic("only a filler may have no title"),
    credit: typeset.credit(listed[at]),
    page: starts[at],
  })
}

pub fn Magazine.sheets(self) -> Int { @pages.size / folding.pages_per_sheet }

// Covers and blank pages have no page number printed on them.
pub fn Magazine.shows_number(self, number: Int) -> Bool {
  1 < number < @pages.size and @pages[number - 1] != Page {}
}

spec fn listed_pieces(zine: Zine) -> [Piece] { zine.pieces.filter(piece => piece.role != :filler) }

// Spaces and dots aren't compared.
spec fn is_contents_of(listed: [Piece], starts: [Int], pages: [Page]) -> Bool {
  listed.size == starts.size
    and contents.undotted(flow.all_lines(pages))
      == wrap.letters("Contents")
        + range_list(0, listed.size).flat_map(at => entry_for(listed[at], starts[at]))
}

spec fn entry_for(piece: Piece, start: Int) -> [Int] {
  contents.without_dots(wrap.letters(piece.title else ""))
    + wrap.letters(signed_decimal(start))
    + contents.without_dots(typeset.credit_letters(piece))
}

spec fn is_a_filler(page: Page, zine: Zine) -> Bool {
  any piece in zine.pieces {
    piece.role == :filler and typeset.line_letters(page.lines) == typeset.piece_letters(piece)
  }
}
