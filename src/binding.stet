// Puts pages in reading order, and pads them to a count that can be folded.
//
// Page n is at index n - 1. An even page is on the left, and faces the odd page after it.
import ./folding { pages_per_sheet }
import ./page { Page, begins_at, has_frames_within, is_tidy, shows }

// The pages of one listed piece, which begins on row `top` of the first. If that isn't row 0, it
// shares that page with the run before it.
pub data Run { pages: List<Page>, is_spread: Bool, top: Size = 0 }

// Returns the first free row on the run's last page.
pub fn Run.bottom(self) -> Size { @pages.last()?.lines.size else 0 }

pub data Bound { pages: List<Page>, first_pages: List<Int>, fillers_used: Int, blank_pages: Int }

// Returns the page on which each run starts, if `pages_before` come ahead of them all.
pub fn first_pages(runs: [Run], pages_before: Size) -> List<Int> {
  proved require can_be_bound(runs)
  claim result.size == runs.size
  claim every at in 0..runs.size { starts_well(runs, result, pages_before, at) }
  claim every at in 0..runs.size {
    pages_before < result[at] and every earlier in 0..at { ends_before(runs, result, earlier, at) }
  }

  var starts = List<Int>(), next = pages_before + 1
  for done, run in runs {
    invariant starts.size == done and next == page_after(runs, starts, pages_before, done)
    invariant every at in 0..done {
      pages_before < starts[at]
        and every earlier in 0..at { ends_before(runs, starts, earlier, at) }
    }

    if run.top > 0 { next -= 1 }
    if run.is_spread and next % 2 == 1 { next += 1 }
    starts.push(next)
    next += run.pages.size
  }

  starts
}

// Fillers take the spare pages in order, and any that are still spare are left blank.
pub fn bind(front: [Page], runs: [Run], fillers: [Page], back_cover: Page) -> Bound {
  proved require can_be_bound(runs)
  claim result.first_pages == first_pages(runs, front.size)

  // The pages fill whole sheets, and no more of them than the listed pieces need.
  claim result.pages.size % 4 == 0
  claim 0 <= result.pages.size - page_after(runs, result.first_pages, front.size, runs.size) < 4

  claim every at in 0..front.size { result.pages[at] == front[at] }
  claim result.pages.last() == back_cover
  claim every at in 0..runs.size {
    is_printed(runs, result.first_pages, result.pages, at, runs.size)
  }

  // Putting runs on one page makes nothing overlap or overflow.
  claim every rows: Int {
    if are_tidy(front, runs, fillers, rows) and is_tidy(back_cover, rows) {
      every page in result.pages { is_tidy(page, rows) }
    }
  }

  // A spread starts on a left-hand page, so its second page faces its first.
  claim every at, run in runs {
    if run.is_spread { result.first_pages[at] % 2 == 0 }
  }

  // Every page between the front ones and the back cover is part of a run, a filler or a blank.
  claim every index in front.size..result.pages.size - 1 {
    is_in_a_run(index + 1, runs, result.first_pages, runs.size)
      or is_padding(result.pages[index], fillers)
  }

  starts = first_pages(runs, front.size)
  var book = Bound { pages: copy front, first_pages: starts, fillers_used: 0, blank_pages: 0 }
  for done, run in runs {
    invariant book.pages.size + 1 == page_after(runs, starts, front.size, done)

    // Each page so far belongs to a run that's been bound, or pads the book.
    invariant every index in front.size..book.pages.size {
      is_in_a_run(index + 1, runs, starts, done) or is_padding(book.pages[index], fillers)
    }

    invariant every at in 0..done { is_printed(runs, starts, book.pages, at, done) }
    invariant if done > 0 and not runs[done - 1].is_spread {
      has_frames_within(book.pages[book.pages.size - 1], 0)
    }

    if run.top > 0 {
      book.pages[book.pages.size - 1].add_below(run.pages[0])
      book.pages.extend(run.pages[1..])
    } else {
      book.pad_to(starts[done] - 1, fillers)
      book.pages.extend(run.pages)
    }
  }

  book.pad_to((book.pages.size + 1).round_up(pages_per_sheet) - 1, fillers)
  book.pages.push(back_cover)
  book
}

fn Bound.pad_to(edit self, size: Int, fillers: [Page]) {
  proved require @pages.size <= size
  claim @pages.size == size and @first_pages == old @first_pages
  claim every at in 0..(old @pages).size { @pages[at] == (old @pages)[at] }
  claim every at in (old @pages).size..size { is_padding(@pages[at], fillers) }

  while @pages.size < size {
    if fillers.get(@fillers_used) is some(filler) {
      @pages.push(filler)
      @fillers_used += 1
    } else {
      @pages.push(Page {})
      @blank_pages += 1
    }
  }
}

// Returns the first free page after `count` of the runs.
spec fn page_after(runs: [Run], starts: [Int], pages_before: Int, count: Int) -> Int {
  if 1 <= count <= min(runs.size, starts.size) {
    starts[count - 1] + runs[count - 1].pages.size
  } else {
    pages_before + 1
  }
}

// A run starts on the first free page, except that a spread waits for an even one, and that one
// which begins partway down is on the page before.
spec fn starts_well(runs: [Run], starts: [Int], pages_before: Int, at: Int) -> Bool {
  free = page_after(runs, starts, pages_before, at)
  0 <= at < min(runs.size, starts.size)
    and if runs[at].is_spread {
      starts[at] % 2 == 0 and free <= starts[at] <= free + 1
    } else {
      starts[at] == if runs[at].top > 0 { free - 1 } else { free }
    }
}

// A run that begins partway down has left room for the one before it, and neither is a spread.
pub spec fn can_be_bound(runs: [Run]) -> Bool {
  every at, run in runs {
    run.pages.size >= 1
      and (run.is_spread or has_frames_within(run.pages[run.pages.size - 1], 0))
      and if run.top > 0 {
        at > 0
          and not run.is_spread
          and not runs[at - 1].is_spread
          and runs[at - 1].bottom() <= run.top
          and begins_at(run.pages[0], run.top)
      }
  }
}

// The earlier run ends on an earlier page, or higher up the same one.
pub spec fn ends_before(runs: [Run], starts: [Int], earlier: Int, later: Int) -> Bool {
  if not (0 <= earlier < later < min(runs.size, starts.size)) { return false }
  last = starts[earlier] + runs[earlier].pages.size - 1
  last < starts[later]
    or (last == starts[later] and 0 < runs[later].top and runs[earlier].bottom() <= runs[later].top)
}

// Each page of one of the first `count` runs is printed as it was set. That page has nothing else,
// but for the runs before and after it that share it.
pub spec fn is_printed(runs: [Run], starts: [Int], pages: [Page], at: Int, count: Int) -> Bool {
  if not (0 <= at < count <= min(runs.size, starts.size)) { return false }
  run = runs[at]
  1 <= starts[at] <= pages.size - run.pages.size + 1 and every part, own in run.pages {
    page = pages[starts[at] - 1 + part]
    follows = part == 0 and at > 0 and run.top > 0
    is_followed = part == run.pages.size - 1 and at + 1 < count and runs[at + 1].top > 0
    shows(page, own, if follows { runs[at - 1].bottom() } else { 0 })
      and (is_followed or page.lines.size == own.lines.size)
      and (follows or is_followed or page == own)
  }
}

pub spec fn are_tidy(front: [Page], runs: [Run], fillers: [Page], rows: Int) -> Bool {
  rows >= 0
    and (every page in front { is_tidy(page, rows) })
    and (every page in fillers { is_tidy(page, rows) })
    and every run in runs {
      every page in run.pages { is_tidy(page, rows) }
    }
}

pub spec fn is_in_a_run(number: Int, runs: [Run], starts: [Int], count: Int) -> Bool {
  count <= min(runs.size, starts.size)
    and any at in 0..count { starts[at] <= number < starts[at] + runs[at].pages.size }
}

pub spec fn is_padding(page: Page, fillers: [Page]) -> Bool { page == Page {} or fillers.has(page) }
