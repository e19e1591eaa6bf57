// A page that has been set, as rows of fixed-width text. It doesn't know its own number.

// A banner is twice the usual size, so it also takes the row above it.
pub table Style | scale: Int {
  plain         | 1
  bold          | 1
  italic        | 1
  banner        | 2
}

pub data Line { text: Text = "", style: Style = :plain, is_centred: Bool = false }

// A space for a picture, which covers `rows` empty rows from `first_row`. The picture's title
// is for the instructions, and isn't drawn as part of the frame.
pub data Frame { first_row: Int, rows: Int, part: Part, title: Text? = none }

// A picture on a spread runs through the fold, so each page has half of its frame.
pub type Part = whole | left_half | right_half

// The frames are in order from the top.
pub data Page { lines: List<Line> = [], frames: List<Frame> = [] }

// Adds a page that was set with this one's rows left empty.
pub fn Page.add_below(edit self, lower: Page) {
  proved require @lines.size <= lower.lines.size

  @lines.extend(lower.lines[@lines.size..])
  @frames.extend(lower.frames)
}
