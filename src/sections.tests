test "headings and fields, with comments and Windows line endings" {
  expect parse("\u{feff}Title: Us: #1\r\n\r\n# a note\r\n [Filler  Poem] \r\nby:sam\r\n") == [
    Section { heading: [], line: none, fields: [Field { key: "title", value: "Us: #1", line: 1 }] },
    Section {
      heading: ["filler", "poem"],
      line: 4,
      fields: [Field { key: "by", value: "sam", line: 5 }],
    },
  ]
}

test "a line that's neither a heading nor a field is refused" {
  expect parse("a: b\n{each("[poem", "[]", "words", "title:", "title: a\u{7}")}") fails Problem {
    line: 2,
    ..,
  }
}

test "missing, repeated and unknown keys are refused" {
  section = parse("[poem]\nby: a\nby: b\ntitel: c")[1]
  expect section.required("title") fails Problem {
    line: 1,
    message: "'title' is missing",
    withheld: none,
  }

  expect section.optional("by") fails Problem {
    line: 3,
    message: "'by' is given twice",
    withheld: none,
  }

  expect section.allow_only(["by", "title"]) fails Problem { line: 4, .. }
}
