// Writes the reading copy: every page as plain text, in reading order.
import unicode
import ./magazine { Magazine }
import ./page { Frame, Page }

pub fn text(magazine: Magazine) -> Text {
  columns = magazine.grid.columns
  var pages = List<Text>()
  for index, page in magazine.pages {
    rule = unicode.center(" page {index + 1} ", columns, '=')
    pages.push("{rule}\n\n{page_rows(page, columns).join("\n").trim_end()}".trim_end() + "\n")
  }

  pages.join("\n")
}

fn page_rows(page: Page, columns: Int) -> List<Text> {
  var rows = page.lines.map(line => {
    if line.is_centred { "{unicode.center(line.text, columns).trim_end()}" } else { line.text }
  })

  for frame in page.frames {
    rows.grow_to(max(rows.size, frame.first_row + frame.rows), "")
    for row in 0..frame.rows { rows[frame.first_row + row] = frame_row(frame, row, columns) }
  }

  rows
}

// Half of a frame is open on the side that's at the fold.
fn frame_row(frame: Frame, row: Int, columns: Int) -> Text {
  is_edge = row == 0 or row == frame.rows - 1
  (fill, side) = if is_edge { ("-", "+") } else { (" ", "|") }
  left = if frame.part == :right_half { fill } else { side }
  right = if frame.part == :left_half { fill } else { side }
  inside = if row == frame.rows / 2 {
    unicode.center("picture", columns - 2)
  } else {
    fill.repeat(columns - 2)
  }

  "{left}{inside}{right}".trim_end()
}
