import unicode

expect prose("the  quick\nbrown fox", 9) == ["the quick", "brown fox"]
expect prose("a Llanfairpwll b", 5) == ["a", "Llanf", "airpw", "ll b"]
expect prose(" \n", 5).is_empty()
expect prose("10\u{a0}pm ok", 6) == ["10\u{a0}pm", "ok"]

test "wide characters take two columns, and an accent or a flag stays whole" {
  expect prose("日本語です", 5) == ["日本", "語で", "す"]
  expect prose("Zoe\u{308}s", 3) == ["Zoe\u{308}", "s"]
  flag = "🏳️‍🌈"
  expect prose("a{flag}{flag}", 4) == ["a{flag}", flag]
}

test "a cluster that's wider than the line is taken apart" {
  expect prose("\u{1100}".repeat(3), 4) == ["\u{1100}", "\u{1100}\u{1100}"]
}

test "verse keeps its spacing, and a long line hangs" {
  expect verse("  so   much  ", 12) == ["  so   much"]
  expect verse(" so much depends upon", 12) == [" so much", "   depends", "   upon"]
  expect verse("{" ".repeat(30)}far", 12) == ["    far"]
}

expect expand_tabs("\ta\tbcde\tf") == "    a   bcde    f"

table Fragment | text: Str {
  letter       | "a"
  word         | "canal"
  long_word    | "Llanfairpwllgwyngyll"
  space        | " "
  spaces       | "      "
  no_break     | "\u{a0}"
  wide_spaces  | "\u{3000}\u{3000}\u{3000}"
  wide         | "語"
  accent       | "\u{308}"
  flag         | "🏳️‍⚧️"
  jamo         | "\u{1100}"
}

test "no line is too wide, and only spaces are lost" (fragments: List<Fragment>, extra: u8) {
  text = fragments.map(fragment => fragment.text).join("")
  columns = 6 + Int(extra) % 12
  for lines in [prose(text, columns), verse(text, columns)] {
    expect lines.all(line => unicode.display_width(line) <= columns)
    expect unicode.words(lines.join("")).join("") == unicode.words(text).join("")
    expect lines.all(line => not sections.looks_blank(line)) or sections.looks_blank(text)
  }
}

// Each kind of space that can be printed, and whether it's a no-break one.
const spaces: List<(Text, Bool)> = [
  (" ", false),
  ("\u{a0}", true),
  ("\u{1680}", false),
  ("\u{2000}", false),
  ("\u{2001}", false),
  ("\u{2002}", false),
  ("\u{2003}", false),
  ("\u{2004}", false),
  ("\u{2005}", false),
  ("\u{2006}", false),
  ("\u{2007}", true),
  ("\u{2008}", false),
  ("\u{2009}", false),
  ("\u{200a}", false),
  ("\u{202f}", true),
  ("\u{205f}", false),
  ("\u{3000}", false),
]

test "a row ends at any kind of space, but at a no-break one only if it has no other" {
  (space, is_no_break) = each(spaces)
  expect prose("ab{space}cd{space}efgh", 7) == ["ab{space}cd", "efgh"]
  expect prose("ab cd{space}efgh", 8)
    == if is_no_break { ["ab", "cd{space}efgh"] } else { ["ab cd", "efgh"] }
}

table Space | text: Str  | is_no_break: Bool {
  plain     | " "        | false
  em        | "\u{2003}" | false
  wide      | "\u{3000}" | false
  no_break  | "\u{a0}"   | true
  narrow    | "\u{202f}" | true
}

type Letters = Int where 1 <= it <= 6
type Spaces = List<Space> where 1 <= it.size <= 3
data Spaced { letters: Letters, after: Spaces }

fn Spaced.word(self) -> Text { "abcdef"[..@letters] }

fn typed(words: [Spaced]) -> Text {
  words.map(each => each.word() + each.after.map(space => space.text).join("")).join("")
}

// A slow model of a row, which tries each number of words. No word is wider than the row.
fn model_rows(words: [Spaced], columns: Int, later_indent: Int) -> List<Text> {
  var rows = List<Text>(), rest = words
  while not rest.is_empty() {
    indent = " ".repeat(if rows.is_empty() { 0 } else { later_indent })
    choices = List.filled_by(rest.size, last => indent + typed(rest[..last]) + rest[last].word())
    fitting = choices.count(row => unicode.display_width(row) <= columns)
    best = rest[..fitting].find_last_where(word => word.after.any(space => not space.is_no_break))
    last = if fitting == rest.size { fitting - 1 } else { best else (fitting - 1) }
    rows.push(choices[last])
    rest = rest[last + 1..]
  }

  rows
}

test "rows match the model, whatever spaces are between the words" (
  words: List<Spaced>,
  extra: u8,
) {
  columns = 8 + Int(extra) % 16
  if not words.is_empty() {
    expect verse(typed(words), columns) == model_rows(words, columns, 2)
  }

  // In prose, a run of plain spaces counts as one.
  var single = copy words
  for edit word in single {
    if word.after.count(space => space == :plain) > 1 { word.after = [:plain] }
  }

  expect prose(typed(single), columns) == model_rows(single, columns, 0)
}

test "an indent of other spaces is kept, unless it would cut a word or fill a row" {
  (space, _) = each(spaces[1..spaces.size - 1])
  expect prose("{space}{space}ab cdefg", 6) == ["{space}{space}ab", "cdefg"]
  expect prose("{space}{space}abcde f", 6) == ["abcde", "f"]
  expect prose("{space}abcdefg", 6) == ["{space}abcde", "fg"]
  expect prose("{space.repeat(6)}abcdefg", 6) == ["abcdef", "g"]
  expect verse("{space.repeat(30)}far", 12) == ["far"]
}
