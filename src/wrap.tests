import unicode

expect prose("the  quick\nbrown fox", 9) == ["the quick", "brown fox"]
expect prose("a Llanfairpwll b", 5) == ["a", "Llanf", "airpw", "ll b"]
expect prose(" \n", 5).is_empty()
expect prose("10\u{a0}pm ok", 6) == ["10\u{a0}pm", "ok"]

test "wide characters take two columns, and an accent or a flag stays whole" {
  expect prose("日本語です", 5) == ["日本", "語で", "す"]
  expect prose("Zoe\u{308}s", 3) == ["Zoe\u{308}", "s"]
  flag = "🏳️‍🌈"
  expect prose("a{flag}{flag}", 4) == ["a{flag}", flag]
}

test "a cluster that's wider than the line is taken apart" {
  expect prose("\u{1100}".repeat(3), 4) == ["\u{1100}", "\u{1100}\u{1100}"]
}

test "verse keeps its spacing, and a long line hangs" {
  expect verse("  so   much  ", 12) == ["  so   much"]
  expect verse(" so much depends upon", 12) == [" so much", "   depends", "   upon"]
  expect verse("{" ".repeat(30)}far", 12) == ["    far"]
}

expect expand_tabs("\ta\tbcde\tf") == "    a   bcde    f"

table Fragment | text: Str {
  letter       | "a"
  word         | "canal"
  long_word    | "Llanfairpwllgwyngyll"
  space        | " "
  spaces       | "      "
  wide         | "語"
  accent       | "\u{308}"
  flag         | "🏳️‍⚧️"
  jamo         | "\u{1100}"
}

test "no line is too wide, and only spaces are lost" (fragments: List<Fragment>, extra: u8) {
  text = fragments.map(fragment => fragment.text).join("")
  columns = 6 + Int(extra) % 12
  for lines in [prose(text, columns), verse(text, columns)] {
    expect lines.all(line => unicode.display_width(line) <= columns)
    expect lines.join("").replace(" ", "") == text.replace(" ", "")
  }
}
