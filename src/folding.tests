fn halves(sides: [Side]) -> List<(Int, Int)> {
  sides.map(side => (side.left_page, side.right_page))
}

test "eight pages, flipped on the short edge" {
  sides = impose(2, :short_edge)
  expect halves(sides) == [(8, 1), (2, 7), (6, 3), (4, 5)]
  expect sides.all(side => not side.is_upside_down)
}

test "a flip on the long edge turns each back half a turn" {
  sides = impose(2, :long_edge)
  expect halves(sides) == [(8, 1), (7, 2), (6, 3), (5, 4)]
  expect sides.map(side => side.is_upside_down) == [false, true, false, true]
}

test "every page is printed once" {
  sheets = each(1..20)
  pages = impose(sheets, each(Flip.all)).flat_map(side => [side.left_page, side.right_page])
  expect pages.sorted() == List.filled_by(4 * sheets, at => at + 1)
}
