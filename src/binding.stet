// Puts pages in reading order, and pads them to a count that can be folded.
//
// Page n is at index n - 1. An even page is on the left, and faces the odd page after it.
import ./folding { pages_per_sheet }
import ./page { Page }

// The pages of one listed piece, which begins on row `top` of the first. If that isn't row 0, it
// shares that page with the run before it.
pub data Run { pages: List<Page>, is_spread: Bool, top: Size = 0 }

// Returns the first free row on the run's last page.
pub fn Run.bottom(self) -> Size { @pages.last()?.lines.size else 0 }

pub data Bound { pages: List<Page>, first_pages: List<Int>, fillers_used: Int, blank_pages: Int }

// Returns the page on which each run starts, if `pages_before` come ahead of them all.
pub fn first_pages(runs: [Run], pages_before: Size) -> List<Int> {
  claim result.size == runs.size
  claim every at in 0..runs.size { starts_well(runs, result, pages_before, at) }
  claim every at in 0..runs.size {
    pages_before < result[at]
      and every earlier in 0..at { result[earlier] + runs[earlier].pages.size <= result[at] }
  }

  var starts = List<Int>(), next = pages_before + 1
  for done, run in runs {
    invariant starts.size == done and next == page_after(runs, starts, pages_before, done)

    if run.top > 0 { next -= 1 }
    if run.is_spread and next % 2 == 1 { next += 1 }
    starts.push(next)
    next += run.pages.size
  }

  starts
}

// Fillers take the spare pages in order, and any that are still spare are left blank.
pub fn bind(front: [Page], runs: [Run], fillers: [Page], back_cover: Page) -> Bound {
  claim result.first_pages == first_pages(runs, front.size)

  // The pages fill whole sheets, and no more of them than the listed pieces need.
  claim result.pages.size % 4 == 0
  claim 0 <= result.pages.size - page_after(runs, result.first_pages, front.size, runs.size) < 4

  claim every at in 0..front.size { result.pages[at] == front[at] }
  claim result.pages.last() == back_cover
  claim every at, run in runs { is_printed_at(run, result.first_pages[at], result.pages) }

  // A spread starts on a left-hand page, so its second page faces its first.
  claim every at, run in runs {
    if run.is_spread { result.first_pages[at] % 2 == 0 }
  }

  // Every page between the front ones and the back cover is part of a run, a filler or a blank.
  claim every index in front.size..result.pages.size - 1 {
    is_in_a_run(index + 1, runs, result.first_pages, runs.size)
      or is_padding(result.pages[index], fillers)
  }

  starts = first_pages(runs, front.size)
  var book = Bound { pages: copy front, first_pages: starts, fillers_used: 0, blank_pages: 0 }
  for done, run in runs {
    invariant book.pages.size + 1 == page_after(runs, starts, front.size, done)
    invariant every index in front.size..book.pages.size {
      is_in_a_run(index + 1, runs, starts, done) or is_padding(book.pages[index], fillers)
    }

    if run.top > 0 {
      book.pages[book.pages.size - 1].add_below(run.pages[0])
      book.pages.extend(run.pages[1..])
    } else {
      book.pad_to(starts[done] - 1, fillers)
      book.pages.extend(run.pages)
    }
  }

  book.pad_to((book.pages.size + 1).round_up(pages_per_sheet) - 1, fillers)
  book.pages.push(back_cover)
  book
}

fn Bound.pad_to(edit self, size: Int, fillers: [Page]) {
  proved require @pages.size <= size
  claim @pages.size == size and @first_pages == old @first_pages
  claim every at in 0..(old @pages).size { @pages[at] == (old @pages)[at] }
  claim every at in (old @pages).size..size { is_padding(@pages[at], fillers) }

  while @pages.size < size {
    if fillers.get(@fillers_used) is some(filler) {
      @pages.push(filler)
      @fillers_used += 1
    } else {
      @pages.push(Page {})
      @blank_pages += 1
    }
  }
}

// Returns the first free page after `count` of the runs.
spec fn page_after(runs: [Run], starts: [Int], pages_before: Int, count: Int) -> Int {
  if 1 <= count <= min(runs.size, starts.size) {
    starts[count - 1] + runs[count - 1].pages.size
  } else {
    pages_before + 1
  }
}

// A run starts on the first free page, except that a spread waits for an even one.
spec fn starts_well(runs: [Run], starts: [Int], pages_before: Int, at: Int) -> Bool {
  free = page_after(runs, starts, pages_before, at)
  0 <= at < min(runs.size, starts.size)
    and if runs[at].is_spread {
      starts[at] % 2 == 0 and free <= starts[at] <= free + 1
    } else {
      starts[at] == free
    }
}

pub spec fn is_printed_at(run: Run, first_page: Int, pages: [Page]) -> Bool {
  1 <= first_page <= pages.size - run.pages.size + 1
    and every part in 0..run.pages.size { pages[first_page - 1 + part] == run.pages[part] }
}

pub spec fn is_in_a_run(number: Int, runs: [Run], starts: [Int], count: Int) -> Bool {
  count <= min(runs.size, starts.size)
    and any at in 0..count { starts[at] <= number < starts[at] + runs[at].pages.size }
}

pub spec fn is_padding(page: Page, fillers: [Page]) -> Bool { page == Page {} or fillers.has(page) }
