// In these tests, each letter is one line, and a dot is an empty row.
fn block(letters: Str, is_kept_together: Bool) -> Block {
  Block { lines: letters.char_list().map(letter => Line { text: "{letter}" }), is_kept_together }
}

fn stanza(letters: Str) -> Block { block(letters, true) }
fn paragraph(letters: Str) -> Block { block(letters, false) }

fn flowed(blocks: [Block], rows: Rows, headroom: Size = 0) -> Text {
  flow(blocks, rows, headroom)
    .map(page => page.lines.map(line => if line.text == "" { "." } else { line.text }).join(""))
    .join("|")
}

test "a stanza moves to the next page only if it has to" {
  expect flowed([stanza("ab"), stanza("cd")], 5) == "ab.cd"
  expect flowed([stanza("ab"), stanza("cde")], 5) == "ab|cde"
  expect flowed([stanza("a"), stanza("bcdef"), stanza("g")], 5) == "a|bcdef|g"
}

test "a stanza that's taller than a page begins where it is" {
  expect flowed([stanza("a"), stanza("bcdefg")], 5) == "a.bcd|efg"
}

test "a paragraph runs over the break, but doesn't leave one line behind" {
  expect flowed([paragraph("ab"), paragraph("cde")], 5) == "ab.cd|e"
  expect flowed([paragraph("abc"), paragraph("def")], 5) == "abc|def"
  expect flowed([paragraph("abcdefghij")], 5) == "abcde|fghij"
}

test "each page but the first begins with the headroom" {
  expect flowed([stanza("ab"), stanza("cd")], 5, headroom: 2) == "ab.cd"
  expect flowed([stanza("ab"), stanza("cde"), stanza("f")], 5, headroom: 2) == "ab|..cde|..f"
  expect flowed([paragraph("abc"), paragraph("defg")], 5, headroom: 2) == "abc|..def|..g"
  expect flowed([stanza("a"), stanza("bcdefghi")], 5, headroom: 2) == "a.bcd|..efg|..hi"
}

test "the headroom gives way to a stanza that fits on a page, and only there" {
  expect flowed([stanza("a"), stanza("bcde"), stanza("f")], 5, headroom: 2) == "a|.bcde|..f"
  expect flowed([stanza("a"), stanza("bcdef"), stanza("g")], 5, headroom: 2) == "a|bcdef|..g"
}
