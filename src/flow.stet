// Flows blocks of lines down a run of pages, with an empty row between blocks.
import ./page { Line, Page }

pub type Rows = Int where it >= 1

// A stanza or a heading is kept together. A paragraph of prose may run over a page break.
pub data Block { lines: List<Line>, is_kept_together: Bool }

pub fn flow(blocks: [Block], rows: Rows) -> List<Page> {
  claim result.size >= 1
  claim every page in result { page.lines.size <= rows }

  // Apart from empty rows, the pages hold just the blocks' lines, in order.
  claim inked(all_lines(result)) == inked(blocks.flat_map(block => block.lines))

  // A stanza that fits on one page is never split.
  claim every block in blocks {
    if block.is_kept_together and block.lines.size <= rows { is_on_one_page(block.lines, result) }
  }

  var pages: List<Page> = [Page {}]
  for done, block in blocks {
    // Pages only grow, so a stanza that's whole on one stays whole.
    spec before = pages
    add_block(edit pages, block, rows)
    prove every earlier in blocks[..done] {
      if is_on_one_page(earlier.lines, before) { is_on_one_page(earlier.lines, pages) }
    } by {
      stays_on_its_page(earlier.lines, before, pages)
    }
  }

  pages
}

fn add_block(edit pages: List<Page>, block: Block, rows: Rows) {
  proved require pages.size >= 1 and every page in pages { page.lines.size <= rows }
  claim every page in pages { page.lines.size <= rows }
  claim only_grew(old pages, pages)
  claim inked(all_lines(pages)) == inked(all_lines(old pages)) + inked(block.lines)
  claim if block.is_kept_together and block.lines.size <= rows {
    is_on_one_page(block.lines, pages)
  }

  used = pages[pages.size - 1].lines.size
  if used > 0 {
    if rows_needed(block, rows) < rows - used {
      extend_last(edit pages, [Line {}])
    } else {
      begin_page(edit pages)
    }
  }

  spec opened = pages
  room = rows - pages[pages.size - 1].lines.size
  if block.lines.size <= room {
    extend_last(edit pages, block.lines)
    prove is_at(block.lines, pages[pages.size - 1], opened[opened.size - 1].lines.size)
    return
  }

  for done, line in block.lines {
    invariant every page in pages { page.lines.size <= rows }
    invariant inked(all_lines(pages)) == inked(all_lines(old pages)) + inked(block.lines[..done])

    if pages[pages.size - 1].lines.size == rows { begin_page(edit pages) }
    extend_last(edit pages, [line])
  }
}

// Returns how many rows have to be free for the block to begin on this page. A block that may be
// split doesn't leave its first line alone at the foot.
fn rows_needed(block: Block, rows: Rows) -> Int {
  size = block.lines.size
  if block.is_kept_together and size <= rows { size } else { min(size, 2) }
}

fn begin_page(edit pages: List<Page>) {
  claim all_lines(pages) == all_lines(old pages)

  pages.push(Page {})
}

fn extend_last(edit pages: List<Page>, lines: [Line]) {
  proved require pages.size >= 1
  claim all_lines(pages) == all_lines(old pages) + lines

  spec last = pages.size - 1
  prove pages == pages[..last] + [pages[last]]
  pages[pages.size - 1].lines.extend(lines)
}

spec fn all_lines(pages: [Page]) -> [Line] { pages.flat_map(page => page.lines) }

spec fn inked(lines: [Line]) -> [Line] { lines.filter(line => line.text != "") }

spec fn is_at(lines: [Line], page: Page, row: Int) -> Bool {
  0 <= row <= page.lines.size - lines.size
    and every at in 0..lines.size { page.lines[row + at] == lines[at] }
}

spec fn is_on_one_page(lines: [Line], pages: [Page]) -> Bool {
  any index in 0..pages.size {
    any row: Int { is_at(lines, pages[index], row) }
  }
}

spec fn only_grew(before: [Page], after: [Page]) -> Bool {
  before.size <= after.size
    and every index in 0..before.size { is_at(before[index].lines, after[index], 0) }
}

proof fn stays_on_its_page(lines: [Line], before: [Page], after: [Page]) {
  require only_grew(before, after)
  claim if is_on_one_page(lines, before) { is_on_one_page(lines, after) }
}
