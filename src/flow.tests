// In these tests, each letter is one line, and a dot is an empty row.
fn block(letters: Str, is_kept_together: Bool) -> Block {
  Block { lines: letters.char_list().map(letter => Line { text: "{letter}" }), is_kept_together }
}

fn stanza(letters: Str) -> Block { block(letters, true) }
fn paragraph(letters: Str) -> Block { block(letters, false) }

fn flowed(blocks: [Block], rows: Rows) -> Text {
  flow(blocks, rows)
    .map(page => page.lines.map(line => if line.text == "" { "." } else { line.text }).join(""))
    .join("|")
}

test "a stanza moves to the next page only if it has to" {
  expect flowed([stanza("ab"), stanza("cd")], 5) == "ab.cd"
  expect flowed([stanza("ab"), stanza("cde")], 5) == "ab|cde"
  expect flowed([stanza("a"), stanza("bcdef"), stanza("g")], 5) == "a|bcdef|g"
}

test "a stanza that's taller than a page begins where it is" {
  expect flowed([stanza("a"), stanza("bcdefg")], 5) == "a.bcd|efg"
}

test "a paragraph runs over the break, but doesn't leave one line behind" {
  expect flowed([paragraph("ab"), paragraph("cde")], 5) == "ab.cd|e"
  expect flowed([paragraph("abc"), paragraph("def")], 5) == "abc|def"
  expect flowed([paragraph("abcdefghij")], 5) == "abcde|fghij"
}
