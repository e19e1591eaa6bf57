// Writes the instructions for printing, folding and stapling.
import unicode
import ./folding { Flip, Side }
import ./magazine { Magazine }
import ./wrap
import ./zine { Printing }

const columns = 76

// `names` are the files of the `sides`.
pub fn text(magazine: Magazine, printing: Printing, sides: [Side], names: [Text]) -> Text {
  require names.size == sides.size

  sheets = "{magazine.sheets().with_noun("sheet", "sheets")} of {printing.sheet.label}"
  var out = "How to make one copy: {magazine.pages.size} pages on {sheets}\n"
  for index, step in steps(magazine, printing.flip) {
    out.add("\n{index + 1}. {wrap.prose(step, columns).join("\n   ")}\n")
  }

  out + "\nThe files, in printing order:\n\n" + side_table(sides, names)
}

fn steps(magazine: Magazine, flip: Flip) -> List<Text> {
  sheets = magazine.sheets()
  middle = "pages {2 * sheets} and {2 * sheets + 1}"
  var steps: List<Text> = [
    "Print the files below in order, landscape, at 100% (not \"fit to page\"). Set the copier to "
      + "two-sided, flipping on the {flip.label}."
      + if flip == :long_edge { " The backs are meant to look upside down on screen." } else { "" },
    "Try sheet 1 first. Page 2 should be behind the front cover, the same way up. If it isn't, "
      + "change 'flip' in zine.txt, and make the sheets again.",
  ]
  if picture_step(magazine) is some(step) { steps.push(step) }

  steps.push("Lay sheet 1 down with the covers underneath, and page 2 upright on the left.")
  if sheets > 1 {
    others = if sheets == 2 { "sheet 2" } else { "sheets 2 to {sheets}, in order," }
    steps.push(
      "Lay {others} on top, back upward and with the text upright. You should now be looking at "
        + "{middle}."
    )
  }

  steps.push("Fold the left half over onto the right, so that the front cover is on top.")
  if sheets > 1 {
    steps.push("Open it at {middle}, and staple twice through the fold from outside.")
  }

  steps.push("Leaf through it, and check it against reading-copy.txt.")
  steps
}

fn picture_step(magazine: Magazine) -> Text? {
  var places = List<Text>()
  for index, page in magazine.pages {
    number = index + 1
    for frame in page.frames {
      match frame.part {
        :whole => places.push("page {number}")
        :left_half => {
          // Only the middle two pages share a sheet.
          cut = if number == magazine.pages.size / 2 { "in one piece" } else { "cut in half" }
          places.push("across pages {number} and {number + 1} ({cut})")
        }
        :right_half => {}
      }
    }
  }

  if places.is_empty() { return none }
  "Paste the pictures into the frames on one printed set, the same way up as the page numbers, and "
    + "copy that set. They go here: {places.join("; ")}."
}

fn side_table(sides: [Side], names: [Text]) -> Text {
  var rows: List<List<Text>> = [["File", "Left page", "Right page", ""]]
  for at, side in sides {
    note = if side.is_upside_down { "upside down" } else { "" }
    rows.push([names[at], "{side.left_page}", "{side.right_page}", note])
  }

  unicode.format_table(rows, [:left, :right, :right, :left])
}
