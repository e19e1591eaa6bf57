// Draws one side of a sheet. The drawing's unit is a hundredth of a millimetre.
import markup
import unicode
import ./folding { Side }
import ./magazine { Magazine }
import ./page { Frame, Line }
import ./paper { Grid, Sheet, margin }

// All of these are 0.6 em wide. `textLength` holds any other font to the same grid.
const fonts = "'DejaVu Sans Mono', 'Liberation Mono', Menlo, 'Courier New', monospace"

// The front cover's border is between the text and the strip that a copier can't print on.
const border_inset = 800

// One page's drawing. Its top left corner is at (x, y) on the sheet, and it may be turned half a
// turn about that corner.
data Half { parts: List<Html>, x: Int, y: Int, is_turned: Bool }

pub fn draw(side: Side, magazine: Magazine, sheet: Sheet) -> Text {
  // Each half of the sheet has the page that was chosen for it, the way up that was chosen.
  claim any image(left, right, paper) returned drawn {
    drawn == result
      and paper == sheet
      and identical(left.parts, page_parts(side.left_page, magazine, sheet))
      and identical(right.parts, page_parts(side.right_page, magazine, sheet))
      and left.covers(0, sheet)
      and right.covers(sheet.width / 2, sheet)
      and left.is_turned == side.is_upside_down
      and right.is_turned == side.is_upside_down
  }

  left = half(side.left_page, 0, side.is_upside_down, magazine, sheet)
  right = half(side.right_page, sheet.page_width(), side.is_upside_down, magazine, sheet)
  image(left, right, sheet)
}

fn image(left: Half, right: Half, sheet: Sheet) -> Text {
  width = "{millimetres(sheet.width)}mm"
  height = "{millimetres(sheet.height)}mm"
  source: Html = """
    <svg xmlns="http://www.w3.org/2000/svg" width="{width}" height="{height}"
      viewBox="0 0 {sheet.width} {sheet.height}" font-family="{fonts}" xml:space="preserve">
    <rect width="{sheet.width}" height="{sheet.height}" fill="white"></rect>
    {group(left)}{group(right)}</svg>

    """
  source.xml()
}

fn millimetres(length: Int) -> Text { "{length / 100}.{(length % 100).zero_pad(2)}" }

fn half(number: Int, x: Int, is_upside_down: Bool, magazine: Magazine, sheet: Sheet) -> Half {
  parts = page_parts(number, magazine, sheet)
  if not is_upside_down { return Half { parts, x, y: 0, is_turned: false } }
  Half { parts, x: x + sheet.page_width(), y: sheet.height, is_turned: true }
}

fn group(placed: Half) -> Html {
  turn = if placed.is_turned { " rotate(180)" } else { "" }
  "<g transform=\"translate({placed.x} {placed.y}){turn}\">\n{placed.parts}</g>\n"
}

fn page_parts(number: Int, magazine: Magazine, sheet: Sheet) -> List<Html> {
  // It has each line of that page in its own row, and the page's frames. The only other parts are
  // the front cover's border and the page number.
  claim every row, line in magazine.pages[number - 1].lines {
    if line.text != "" {
      any part in result { identical(part, text(line, row, magazine.grid)) }
    }
  }

  claim every frame in magazine.pages[number - 1].frames {
    any part in result { identical(part, picture_space(frame, magazine.grid, sheet)) }
  }

  claim result.size
    == magazine.pages[number - 1].lines.count(line => line.text != "")
      + magazine.pages[number - 1].frames.size
      + Int(number == 1)
      + Int(magazine.shows_number(number))

  grid = magazine.grid
  page = magazine.pages[number - 1]
  var parts = List<Html>()
  if number == 1 { parts.push(border(sheet)) }
  for row, line in page.lines {
    if not line.text.is_empty() { parts.push(text(line, row, grid)) }
  }

  for frame in page.frames { parts.push(picture_space(frame, grid, sheet)) }
  if magazine.shows_number(number) {
    // The number is in the corner that's away from the fold.
    digits = if number % 2 == 0 { "{number}" } else { "{number}".pad_start(grid.columns) }
    parts.push(text(Line { text: digits }, grid.rows + paper.footer_rows - 1, grid))
  }

  parts
}

fn text(line: Line, row: Int, grid: Grid) -> Html {
  words = line.text.trim_start()
  column_width = grid.column_width * line.style.scale
  length = unicode.display_width(words) * column_width
  offset = if line.is_centred {
    (grid.columns * grid.column_width - length) / 2
  } else {
    (line.text.size - words.size) * column_width
  }

  x = grid.left + offset
  size = grid.font_size * line.style.scale
  descent = grid.font_size * 3 / 10 * line.style.scale  // This rounds as the row's height does.
  baseline = margin + (row + 1) * grid.row_height - descent
  (weight, slant) = match line.style {
    :plain => ("normal", "normal")
    :italic => ("normal", "italic")
    :bold | :banner => ("bold", "normal")
  }

  // Each line asks for its own spacing, since a browser may ignore that on the root.
  """
    <text x="{x}" y="{baseline}" font-size="{size}" font-weight="{weight}" font-style="{slant}"
      textLength="{length}" lengthAdjust="spacingAndGlyphs" xml:space="preserve">{words}</text>

    """
}

fn border(sheet: Sheet) -> Html {
  width = sheet.page_width() - 2 * border_inset
  height = sheet.height - 2 * border_inset
  """
    <rect x="{border_inset}" y="{border_inset}" width="{width}" height="{height}"
      fill="none" stroke="black" stroke-width="80"></rect>

    """
}

// Half of a frame runs on to the fold, and is open there.
fn picture_space(frame: Frame, grid: Grid, sheet: Sheet) -> Html {
  top = margin + frame.first_row * grid.row_height
  bottom = top + frame.rows * grid.row_height
  left = grid.left
  right = left + grid.columns * grid.column_width
  outline = match frame.part {
    :whole => "M{left} {top} H{right} V{bottom} H{left} Z"
    :left_half => "M{sheet.page_width()} {top} H{left} V{bottom} H{sheet.page_width()}"
    :right_half => "M0 {top} H{right} V{bottom} H0"
  }

  "<path d=\"{outline}\" fill=\"none\" stroke=\"black\" stroke-width=\"20\"></path>\n"
}

// The page's two opposite corners are those of the half of the sheet that begins at `left`.
spec fn Half.covers(self, left: Int, sheet: Sheet) -> Bool {
  way = if @is_turned { -1 } else { 1 }
  (far_x, far_y) = (@x + way * (sheet.width / 2), @y + way * sheet.height)
  min(@x, far_x) == left and min(@y, far_y) == 0
}
