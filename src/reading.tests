import ./page { Line }

test "a page shows each of its frames" {
  page = Page {
    lines: List.filled(4, Line {}) + [Line { text: "Urn" }],
    frames: [
      Frame { first_row: 0, rows: 3, part: :whole },
      Frame { first_row: 6, rows: 4, part: :whole },
    ],
  }

  expect page_rows(page, 11).join("\n") == """
    +---------+
    | picture |
    +---------+

    Urn

    +---------+
    |         |
    | picture |
    +---------+
    """
}
