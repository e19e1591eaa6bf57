// Draws one side of a sheet. The drawing's unit is a hundredth of a millimetre.
import markup
import unicode
import ./folding { Side }
import ./magazine { Magazine }
import ./page { Frame, Line }
import ./paper { Grid, Sheet, margin }

// All of these are 0.6 em wide. `textLength` holds any other font to the same grid.
const fonts = "'DejaVu Sans Mono', 'Liberation Mono', Menlo, 'Courier New', monospace"

// The front cover's border is between the text and the strip that a copier can't print on.
const border_inset = 800

pub fn draw(side: Side, magazine: Magazine, sheet: Sheet) -> Text {
  left = half(side.left_page, 0, side.is_upside_down, magazine, sheet)
  right = half(side.right_page, sheet.page_width(), side.is_upside_down, magazine, sheet)
  width = "{millimetres(sheet.width)}mm"
  height = "{millimetres(sheet.height)}mm"
  image: Html = """
    <svg xmlns="http://www.w3.org/2000/svg" width="{width}" height="{height}"
      viewBox="0 0 {sheet.width} {sheet.height}" font-family="{fonts}" xml:space="preserve">
    <rect width="{sheet.width}" height="{sheet.height}" fill="white"></rect>
    {left}{right}</svg>

    """
  image.xml()
}

fn millimetres(length: Int) -> Text { "{length / 100}.{(length % 100).zero_pad(2)}" }

fn half(number: Int, x: Int, is_upside_down: Bool, magazine: Magazine, sheet: Sheet) -> Html {
  transform = if is_upside_down {
    "translate({x + sheet.page_width()} {sheet.height}) rotate(180)"
  } else {
    "translate({x} 0)"
  }

  "<g transform=\"{transform}\">\n{page_parts(number, magazine, sheet)}</g>\n"
}

fn page_parts(number: Int, magazine: Magazine, sheet: Sheet) -> List<Html> {
  grid = magazine.grid
  page = magazine.pages[number - 1]
  var parts = List<Html>()
  if number == 1 { parts.push(border(sheet)) }
  for row, line in page.lines {
    if not line.text.is_empty() { parts.push(text(line, row, grid)) }
  }

  if page.frame is some(frame) { parts.push(picture_space(frame, grid, sheet)) }
  if magazine.shows_number(number) {
    // The number is in the corner that's away from the fold.
    digits = if number % 2 == 0 { "{number}" } else { "{number}".pad_start(grid.columns) }
    parts.push(text(Line { text: digits }, grid.rows + paper.footer_rows - 1, grid))
  }

  parts
}

fn text(line: Line, row: Int, grid: Grid) -> Html {
  words = line.text.trim_start()
  column_width = grid.column_width * line.style.scale
  length = unicode.display_width(words) * column_width
  offset = if line.is_centred {
    (grid.columns * grid.column_width - length) / 2
  } else {
    (line.text.size - words.size) * column_width
  }

  x = grid.left + offset
  size = grid.font_size * line.style.scale
  baseline = margin + (row + 1) * grid.row_height - size * 3 / 10
  (weight, slant) = match line.style {
    :plain => ("normal", "normal")
    :italic => ("normal", "italic")
    :bold | :banner => ("bold", "normal")
  }

  """
    <text x="{x}" y="{baseline}" font-size="{size}" font-weight="{weight}" font-style="{slant}"
      textLength="{length}" lengthAdjust="spacingAndGlyphs">{words}</text>

    """
}

fn border(sheet: Sheet) -> Html {
  width = sheet.page_width() - 2 * border_inset
  height = sheet.height - 2 * border_inset
  """
    <rect x="{border_inset}" y="{border_inset}" width="{width}" height="{height}"
      fill="none" stroke="black" stroke-width="80"></rect>

    """
}

// Half of a frame runs on to the fold, and is open there.
fn picture_space(frame: Frame, grid: Grid, sheet: Sheet) -> Html {
  top = margin + frame.first_row * grid.row_height
  bottom = top + frame.rows * grid.row_height
  left = grid.left
  right = left + grid.columns * grid.column_width
  outline = match frame.part {
    :whole => "M{left} {top} H{right} V{bottom} H{left} Z"
    :left_half => "M{sheet.page_width()} {top} H{left} V{bottom} H{sheet.page_width()}"
    :right_half => "M0 {top} H{right} V{bottom} H0"
  }

  "<path d=\"{outline}\" fill=\"none\" stroke=\"black\" stroke-width=\"20\"></path>\n"
}
