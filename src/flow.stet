// Flows blocks of lines down a run of pages, with an empty row between blocks.
import ./page { Line, Page, begins_at }

pub type Rows = Int where it >= 1

// A stanza or a heading is kept together. A paragraph of prose may run over a page break.
pub data Block { lines: List<Line>, is_kept_together: Bool }

// Each page after the first begins with `headroom` empty rows, or with fewer if a block that's kept
// together needs them.
pub fn flow(blocks: [Block], rows: Rows, headroom: Size = 0) -> List<Page> {
  require headroom + 2 <= rows
  claim result.size >= 1
  claim every page in result { page.lines.size <= rows and page.frames == [] }

  // Apart from empty rows, the pages hold just the blocks' lines, in order.
  claim inked(all_lines(result)) == inked(block_lines(blocks))

  // A stanza that fits on one page is never split, however often it's repeated.
  claim every at, block in blocks {
    if block.is_kept_together and block.lines.size <= rows {
      is_whole_after(inked(block_lines(blocks[..at])), block.lines, result)
    }
  }

  // The first page begins with as much of the first block as fits.
  claim if blocks.first() is some(first) { begins_with(result[0], first.lines, rows) }

  // Each later page has the headroom. The first block doesn't begin one, so it can't take that
  // away.
  claim if blocks.size > 0 { have_headroom(result, headroom, blocks[1..], rows) }

  // What fits on one page takes only one.
  claim if rows_with_gaps(blocks) - 1 <= rows { result.size == 1 }

  var pages: List<Page> = [Page {}]
  for done, block in blocks {
    invariant inked(all_lines(pages)) == inked(block_lines(blocks[..done]))
    invariant if done == 0 { pages == [Page {}] }
    invariant if blocks.size > 0 { have_headroom(pages, headroom, blocks[1..], rows) }
    invariant if done > 0 and rows_with_gaps(blocks[..done]) - 1 <= rows {
      pages.size == 1 and pages[0].lines.size < rows_with_gaps(blocks[..done])
    }

    // Pages only grow, so a stanza that's whole on one stays whole.
    spec before = pages
    add_block(edit pages, block, rows, headroom)
    prove every at in 0..done {
      if is_whole_after(inked(block_lines(blocks[..at])), blocks[at].lines, before) {
        is_whole_after(inked(block_lines(blocks[..at])), blocks[at].lines, pages)
      }
    } by {
      stays_whole(inked(block_lines(blocks[..at])), blocks[at].lines, before, pages)
    }
  }

  pages
}

fn add_block(edit pages: List<Page>, block: Block, rows: Rows, headroom: Size) {
  proved require headroom + 2 <= rows
  proved require pages.size >= 1 and every page in pages { page.lines.size <= rows }
  claim every page in pages { page.lines.size <= rows }
  claim only_grew(old pages, pages)
  claim inked(all_lines(pages)) == inked(all_lines(old pages)) + inked(block.lines)
  claim if block.is_kept_together and block.lines.size <= rows {
    is_whole_after(inked(all_lines(old pages)), block.lines, pages)
  }

  claim if every page in old pages { page.frames == [] } {
    every page in pages { page.frames == [] }
  }

  claim if old pages == [Page {}] { begins_with(pages[0], block.lines, rows) }

  claim every index in (old pages).size..pages.size {
    begins_at(pages[index], headroom)
      or (old pages != [Page {}] and is_filled_by(pages[index], block, headroom, rows))
  }

  spec above = (old pages)[0].lines.size
  spec end = block.lines.size + if above > 0 { above + 1 } else { 0 }
  claim if (old pages).size == 1 and end <= rows { pages.size == 1 and pages[0].lines.size == end }

  used = pages[pages.size - 1].lines.size
  if used > 0 {
    needed = rows_needed(block, rows)
    if needed < rows - used {
      extend_last(edit pages, [Line {}])
    } else {
      begin_page(edit pages, min(headroom, rows - needed))
    }
  }

  spec opened = pages
  room = rows - pages[pages.size - 1].lines.size
  if block.lines.size <= room {
    extend_last(edit pages, block.lines)
    spec last = opened.size - 1
    prove opened == opened[..last] + [opened[last]]
    prove pages[..last] == opened[..last]
    prove pages[last].lines[..opened[last].lines.size] == opened[last].lines
    prove comes_after(
      inked(all_lines(old pages)),
      block.lines,
      pages,
      last,
      opened[last].lines.size,
    )
    return
  }

  for done, line in block.lines {
    invariant every page in pages { page.lines.size <= rows }
    invariant only_grew(old pages, pages)
    invariant every index in (old pages).size..pages.size { begins_at(pages[index], headroom) }
    invariant if old pages == [Page {}] {
      pages[0].lines.size == min(done, rows)
        and (pages.size == 1) == (done <= rows)
        and every row in 0..min(done, rows) { pages[0].lines[row] == block.lines[row] }
    }

    invariant if every page in old pages { page.frames == [] } {
      every page in pages { page.frames == [] }
    }

    invariant inked(all_lines(pages)) == inked(all_lines(old pages)) + inked(block.lines[..done])

    if pages[pages.size - 1].lines.size == rows { begin_page(edit pages, headroom) }
    extend_last(edit pages, [line])
  }
}

// Returns how many rows have to be free for the block to begin on this page. A block that may be
// split doesn't leave its first line alone at the foot.
pub fn rows_needed(block: Block, rows: Rows) -> Int {
  size = block.lines.size
  if block.is_kept_together and size <= rows { size } else { min(size, 2) }
}

fn begin_page(edit pages: List<Page>, empty_rows: Size) {
  claim inked(all_lines(pages)) == inked(all_lines(old pages))

  pages.push(Page { lines: List.filled(empty_rows, Line {}) })
}

fn extend_last(edit pages: List<Page>, lines: [Line]) {
  proved require pages.size >= 1
  claim all_lines(pages) == all_lines(old pages) + lines

  pages[pages.size - 1].lines.extend(lines)
}

pub spec fn all_lines(pages: [Page]) -> [Line] { pages.flat_map(page => page.lines) }

pub spec fn block_lines(blocks: [Block]) -> [Line] { blocks.flat_map(block => block.lines) }

pub spec fn inked(lines: [Line]) -> [Line] { lines.filter(line => line.text != "") }

// This counts an empty row with each block.
pub spec fn rows_with_gaps(blocks: [Block]) -> Int { blocks.sum(block => 1 + block.lines.size) }

pub spec fn begins_with(page: Page, lines: [Line], rows: Int) -> Bool {
  count = min(lines.size, rows)
  count <= page.lines.size and every row in 0..count { page.lines[row] == lines[row] }
}

// Each page but the first begins with that many empty rows, unless one of the blocks needs them.
pub spec fn have_headroom(pages: [Page], headroom: Int, blocks: [Block], rows: Int) -> Bool {
  every index in 1..pages.size {
    begins_at(pages[index], headroom)
      or any block in blocks { is_filled_by(pages[index], block, headroom, rows) }
  }
}

// The block is too tall to go below the headroom. It ends on the last row, with nothing above it.
spec fn is_filled_by(page: Page, block: Block, headroom: Int, rows: Int) -> Bool {
  top = rows - block.lines.size
  block.is_kept_together
    and top < headroom
    and begins_at(page, top)
    and is_at(block.lines, page, top)
}

// The lines are together on one page, and just the `earlier` lines are printed ahead of them. That
// tells one time that a refrain is sung from another.
pub spec fn is_whole_after(earlier: [Line], lines: [Line], pages: [Page]) -> Bool {
  any index in 0..pages.size {
    any row: Int { comes_after(earlier, lines, pages, index, row) }
  }
}

spec fn comes_after(earlier: [Line], lines: [Line], pages: [Page], index: Int, row: Int) -> Bool {
  0 <= index < pages.size
    and is_at(lines, pages[index], row)
    and inked(all_lines(pages[..index]) + pages[index].lines[..row]) == earlier
}

spec fn is_at(lines: [Line], page: Page, row: Int) -> Bool {
  0 <= row <= page.lines.size - lines.size
    and every at in 0..lines.size { page.lines[row + at] == lines[at] }
}

// Lines have only been added to the last page, or to new ones.
spec fn only_grew(before: [Page], after: [Page]) -> Bool {
  last = before.size - 1
  0 <= last < after.size
    and (every index in 0..last { after[index] == before[index] })
    and is_at(before[last].lines, after[last], 0)
}

proof fn stays_whole(earlier: [Line], lines: [Line], before: [Page], after: [Page]) {
  require only_grew(before, after)
  claim if is_whole_after(earlier, lines, before) { is_whole_after(earlier, lines, after) }
}
