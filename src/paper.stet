// Sheet sizes, and the grid of characters that fits on a page. Lengths are in hundredths of a
// millimetre.

pub const millimetre = 100

// A sheet lies landscape, so a page is half of its width.
pub table Sheet | label: Str | width: Int | height: Int {
  a3            | "A3"       | 42_000     | 29_700
  a4            | "A4"       | 29_700     | 21_000
  a5            | "A5"       | 21_000     | 14_800
  letter        | "Letter"   | 27_940     | 21_590
  legal         | "Legal"    | 35_560     | 21_590
  tabloid       | "Tabloid"  | 43_180     | 27_940
}

pub fn Sheet.page_width(self) -> Int { @width / 2 }

// A copier is unlikely to keep smaller type legible, and larger type leaves the smallest page too
// few columns for a contents list.
pub type Points = Int where 6 <= it <= 24

// This clears the strip that a copier can't print on, and the staples.
pub const margin = 1200

// The page number goes under the text, after an empty row.
pub const footer_rows = 2

// The text of a page, which starts `left` from the page's left edge and `margin` from its top.
pub data Grid {
  columns: Int,
  rows: Int,
  font_size: Int,
  column_width: Int,
  row_height: Int,
  left: Int,
}

pub fn grid(sheet: Sheet, points: Points) -> Grid {
  claim result.columns >= 15 and result.rows >= 8

  // The text and the page number are inside the margins.
  claim result.left >= margin
  claim result.left + result.columns * result.column_width <= sheet.page_width() - margin
  claim (result.rows + footer_rows) * result.row_height <= sheet.height - 2 * margin

  font_size = points * 2540 / 72
  column_width = (font_size * 3).ceil_div(5)  // The usual typewriter fonts are 0.6 em wide.
  row_height = font_size * 13 / 10
  columns = (sheet.page_width() - 2 * margin) / column_width
  rows = (sheet.height - 2 * margin) / row_height - footer_rows
  left = (sheet.page_width() - columns * column_width) / 2
  Grid { columns, rows, font_size, column_width, row_height, left }
}

test "a folded A4 sheet in 10-point type" {
  expect grid(:a4, 10) is Grid { columns: 58, rows: 38, .. }
}
