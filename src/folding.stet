// Decides which pages go where on the printer's sheets.
//
// Each sheet is printed landscape, with two pages on each face, and is folded once down the middle.
// Sheet 1 is the outermost. Pages are numbered from 1, which is the front cover.

pub const pages_per_sheet = 4

// The edge about which the copier turns a sheet over to print its back.
pub table Flip | label: Str {
  short_edge   | "short edge"
  long_edge    | "long edge"
}

pub type Face = front | back

// One face of a sheet, as it looks in the file that goes to the copier.
pub data Side { sheet: Int, face: Face, left_page: Int, right_page: Int, is_upside_down: Bool }

// Returns the sides in printing order: the front of sheet 1, its back, the front of sheet 2...
pub fn impose(sheets: Size, flip: Flip) -> List<Side> {
  claim result.size == 2 * sheets
  claim every at in 0..result.size {
    result[at].sheet == at / 2 + 1 and (result[at].face == :front) == (at % 2 == 0)
  }

  // A reader who turns through the folded sheets meets pages 1, 2, 3..., each of them upright. That
  // visits both halves of every side, so nothing else is printed.
  claim every turn in 0..4 * sheets { reader_sees(result, flip, turn, turn + 1) }

  List.filled_by(2 * sheets, at => side_at(at, sheets, flip))
}

fn side_at(at: Int, sheets: Size, flip: Flip) -> Side {
  sheet = at / 2 + 1
  early_page = at + 1
  late_page = pages_per_sheet * sheets - at
  if at % 2 == 0 {
    return Side {
      sheet,
      face: :front,
      left_page: late_page,
      right_page: early_page,
      is_upside_down: false,
    }
  }

  match flip {
    :short_edge => Side {
      sheet,
      face: :back,
      left_page: early_page,
      right_page: late_page,
      is_upside_down: false,
    }
    :long_edge => Side {
      sheet,
      face: :back,
      left_page: late_page,
      right_page: early_page,
      is_upside_down: true,
    }
  }
}

// A model of the paper, which knows nothing of how pages are chosen. It says whether a reader who
// has passed `turn` pages of the folded zine now sees `page`, the right way up.
pub spec fn reader_sees(sides: [Side], flip: Flip, turn: Int, page: Int) -> Bool {
  sheets = sides.size / 2
  leaf = turn / 2

  // The reader goes in through the nest to the staples, and then out through the other halves.
  is_before_staples = leaf < sheets
  sheet = if is_before_staples { leaf } else { 2 * sheets - 1 - leaf }

  // Fronts face outward, so going in a leaf shows its front first, and going out its back.
  sees_front = is_before_staples == (turn % 2 == 0)
  side = sides.get(if sees_front { 2 * sheet } else { 2 * sheet + 1 }) else return false

  // Seen from the outside, the leaves before the staples are the right halves. Turning a landscape
  // sheet about its short edge swaps left and right, and about its long edge swaps top and bottom.
  swaps_halves = not sees_front and flip == :short_edge
  swaps_top = not sees_front and flip == :long_edge
  printed = if is_before_staples != swaps_halves { side.right_page } else { side.left_page }
  printed == page and side.is_upside_down == swaps_top
}
