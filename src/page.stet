// A page that has been set, as rows of fixed-width text. It doesn't know its own number.

// A banner is twice the usual size, so it also takes the row above it.
pub table Style | scale: Int {
  plain         | 1
  bold          | 1
  italic        | 1
  banner        | 2
}

pub data Line { text: Text = "", style: Style = :plain, is_centred: Bool = false }

// A space for a picture, which covers `rows` empty rows from `first_row`. The picture's title
// is for the instructions, and isn't drawn as part of the frame.
pub data Frame { first_row: Int, rows: Int, part: Part, title: Text? = none }

// A picture on a spread runs through the fold, so each page has half of its frame.
pub type Part = whole | left_half | right_half

// The frames are in order from the top.
pub data Page { lines: List<Line> = [], frames: List<Frame> = [] }

// Adds a page that was set with this one's rows left empty.
pub fn Page.add_below(edit self, lower: Page) {
  proved require @lines.size <= lower.lines.size
  claim @lines.size == lower.lines.size and shows(self, old self, 0)
  claim shows(self, lower, (old @lines).size)
  claim if has_frames_within(old self, 0) and begins_at(lower, (old @lines).size) {
    has_frames_within(self, 0) and every rows: Int {
      if is_tidy(old self, rows) and is_tidy(lower, rows) { is_tidy(self, rows) }
    }
  }

  @lines.extend(lower.lines[@lines.size..])
  @frames.extend(lower.frames)
}

// It all fits in `rows`, and no frame covers text or another frame.
pub spec fn is_tidy(page: Page, rows: Int) -> Bool {
  page.lines.size <= rows and every at, frame in page.frames {
    0 <= frame.first_row < frame.end() <= rows
      and (every row, line in page.lines {
        if frame.first_row <= row < frame.end() { line.text == "" }
      })
      and every earlier in 0..at { page.frames[earlier].end() <= frame.first_row }
  }
}

// The page has all of `own`'s frames, and its lines from row `first`, each in the same row.
pub spec fn shows(page: Page, own: Page, first: Int) -> Bool {
  own.lines.size <= page.lines.size
    and (every row, line in own.lines {
      if row >= first { page.lines[row] == line }
    })
    and every frame in own.frames { page.frames.has(frame) }
}

// There's nothing above row `top`, and no frame below the page's last line.
pub spec fn begins_at(page: Page, top: Int) -> Bool {
  top <= page.lines.size
    and (every row, line in page.lines {
      if row < top { line == Line {} }
    })
    and has_frames_within(page, top)
}

pub spec fn has_frames_within(page: Page, top: Int) -> Bool {
  every frame in page.frames { top <= frame.first_row and frame.end() <= page.lines.size }
}

spec fn Frame.end(self) -> Int { @first_row + @rows }
