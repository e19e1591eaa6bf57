import ./zine { Body, Role }

// This grid has 15 columns and 9 rows, and the next has 58 and 38.
const small = paper.grid(:a5, 24)
const large = paper.grid(:a4, 10)

fn piece(body: Body, role: Role = :ordinary) -> Piece {
  Piece { line: 1, role, title: "T", bylines: [], body }
}

fn poem(rows: Int) -> Piece { piece(:poem("a\n".repeat(rows))) }

fn tops(listed: [Piece], grid: Grid) -> List<Int> { runs(listed, true, grid).map(run => run.top) }

test "a piece follows after two empty rows, if its opening fits" {
  expect tops([poem(1), poem(2)], small) == [0, 5]
  expect tops([poem(1), poem(3), poem(1)], small) == [0, 0, 0]
  expect tops([poem(1), poem(1), piece(:picture(none, 1)), poem(1)], large) == [0, 5, 10, 17]
}

test "a piece follows the last page of a longer one" {
  expect tops([poem(1), poem(11), poem(1)], small) == [0, 5, 0]
  expect tops([poem(10), poem(2)], small) == [0, 5]
}

test "nothing is shared unless the editor asks" {
  expect runs([poem(1), poem(1)], false, large).map(run => run.top) == [0, 0]
}

test "a piece may follow one that asks for a new page" {
  expect tops([poem(1), Piece { ..poem(1), starts_page: true }, poem(1)], large) == [0, 0, 5]
}

test "a spread, or a picture with no height, shares with nothing" {
  alone =
    each(piece(:picture(none, none)), piece(:picture(none, 1), :spread), piece(:poem("a"), :spread))
  expect tops([poem(1), alone, poem(1)], large) == [0, 0, 0]
}
