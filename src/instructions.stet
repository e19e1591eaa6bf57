// Writes the instructions for printing, folding and stapling.
import unicode
import ./folding { Flip, Side }
import ./magazine { Magazine }
import ./paper { Sheet, millimetre }
import ./wrap
import ./zine { Printing }

const columns = 76

// `names` are the files of the `sides`.
pub fn text(magazine: Magazine, printing: Printing, sides: [Side], names: [Text]) -> Text {
  require names.size == sides.size

  sheets = "{magazine.sheets().with_noun("sheet", "sheets")} of {printing.sheet.label}"
  var out = "How to make one copy: {magazine.pages.size} pages on {sheets}\n"
  for index, step in steps(magazine, printing.flip) {
    out.add("\n{index + 1}. {wrap.prose(step, columns).join("\n   ")}\n")
  }

  if has_frames(magazine) {
    out.add("\nThe frames, in reading order:\n\n{frame_table(magazine, printing.sheet)}")
  }

  out + "\nThe files, in printing order:\n\n" + side_table(sides, names)
}

fn steps(magazine: Magazine, flip: Flip) -> List<Text> {
  sheets = magazine.sheets()
  middle = "pages {2 * sheets} and {2 * sheets + 1}"
  var steps: List<Text> = [
    "Print the files below in order, landscape, at 100% (not \"fit to page\"). Set the copier to "
      + "two-sided, flipping on the {flip.label}."
      + if flip == :long_edge { " The backs are meant to look upside down on screen." } else { "" },
    "Try sheet 1 first. Page 2 should be behind the front cover, the same way up. If it isn't, "
      + "change 'flip' in zine.txt, and make the sheets again.",
  ]
  if has_frames(magazine) {
    steps.push(
      "Trim each picture to its frame, as listed below. Paste the pictures into the frames on one "
        + "printed set, the same way up as the page numbers, and copy that set."
    )
  }

  steps.push("Lay sheet 1 down with the covers underneath, and page 2 upright on the left.")
  if sheets > 1 {
    others = if sheets == 2 { "sheet 2" } else { "sheets 2 to {sheets}, in order," }
    steps.push(
      "Lay {others} on top, back upward and with the text upright. You should now be looking at "
        + "{middle}."
    )
  }

  steps.push("Fold the left half over onto the right, so that the front cover is on top.")
  if sheets > 1 {
    steps.push("Open it at {middle}, and staple twice through the fold from outside.")
  }

  steps.push("Leaf through it, and check it against reading-copy.txt.")
  steps
}

fn has_frames(magazine: Magazine) -> Bool { magazine.pages.any(page => not page.frames.is_empty()) }

fn frame_table(magazine: Magazine, sheet: Sheet) -> Text {
  grid = magazine.grid
  text_width = grid.columns * grid.column_width
  var rows: List<List<Text>> = [["Where", "Width", "Height", "Picture"]]
  for index, page in magazine.pages {
    number = index + 1
    for frame in page.frames {
      (place, width) = match frame.part {
        :whole => ("page {number}", text_width)
        :left_half => {
          // Only the middle two pages share a sheet.
          cut = if number == magazine.pages.size / 2 { "in one piece" } else { "cut in half" }

          // It reaches to the same place on the next page as a whole frame does on this one.
          ("across pages {number} and {number + 1} ({cut})", sheet.page_width() + text_width)
        }
        :right_half => continue
      }

      height = frame.rows * grid.row_height
      rows.push([place, "{width / millimetre} mm", "{height / millimetre} mm", frame.title else ""])
    }
  }

  unicode.format_table(rows, [:left, :right, :right, :left])
}

fn side_table(sides: [Side], names: [Text]) -> Text {
  var rows: List<List<Text>> = [["File", "Left page", "Right page", ""]]
  for at, side in sides {
    note = if side.is_upside_down { "upside down" } else { "" }
    rows.push([names[at], "{side.left_page}", "{side.right_page}", note])
  }

  unicode.format_table(rows, [:left, :right, :right, :left])
}
