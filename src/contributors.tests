import ./sections { Problem }

fn roster(source: Str) -> Roster {
  var people = Roster.new()
  for section in sections.parse(source)[1..] { people.add(section.heading[1], section) }
  people
}

fn Roster.credited(self, ids: Str) -> List<Text> {
  @credit(Field { key: "by", value: ids, line: 9 }).map(byline => byline.text)
}

const two = """
  [contributor sam]
  name: Samira Okafor
  byline: Sam Tempest
  [contributor jo]
  byline: j.
  """

test "a piece is credited with its contributors' bylines" {
  expect roster(two).credited("Jo, sam") == ["j.", "Sam Tempest"]
}

test "an unknown id is refused, so it's never printed as a name" {
  expect roster(two).credited(each("Samira Okafor", "sam,")) fails Problem { line: 9, .. }
}

test "a contributor needs a byline and an id of their own" {
  expect roster("[contributor sam]\nname: Samira Okafor") fails Problem { line: 1, .. }
  expect roster("{two}\n[contributor SAM]\nbyline: S") fails Problem { line: 6, .. }
  expect roster("[contributor a,b]\nbyline: S") fails Problem { line: 1, .. }
}

table Gap | text: Str {
  nothing | ""
  space   | " "
  dot     | "."
  initial | ". "
  hyphen  | "-"
}

test "a name is public just when its owner's byline has it as a word" (gaps: [Gap; 5]) {
  // The byline has the letters of "A Joan B", with any of the gaps between them.
  var byline = "A"
  for at, letter in ["J", "o", "a", "n", "B"] { byline.add("{gaps[at].text}{letter}") }

  people = roster("[contributor j]\nname: Joan\nbyline: {byline}")
  if gaps.map(gap => gap == :nothing) == [false, true, true, true, false] {
    people.check_printable("love, Joan", "this text", none)
  } else {
    expect people.check_printable("love, Joan", "this text", none) fails Problem { .. }
  }
}
