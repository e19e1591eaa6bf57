import ./sections { Problem }

fn roster(source: Str) -> Roster {
  var people = Roster.new()
  for section in sections.parse(source)[1..] { people.add(section.heading[1], section) }
  people
}

fn Roster.credited(self, ids: Str) -> List<Text> {
  @credit(Field { key: "by", value: ids, line: 9 }).map(byline => byline.text)
}

const two = """
  [contributor sam]
  name: Samira Okafor
  byline: Sam Tempest
  [contributor jo]
  byline: j.
  """

test "a piece is credited with its contributors' bylines" {
  expect roster(two).credited("Jo, sam") == ["j.", "Sam Tempest"]
}

test "an unknown id is refused, so it's never printed as a name" {
  expect roster(two).credited(each("Samira Okafor", "sam,")) fails Problem { line: 9, .. }
}

test "a contributor needs a byline and an id of their own" {
  expect roster("[contributor sam]\nname: Samira Okafor") fails Problem { line: 1, .. }
  expect roster("{two}\n[contributor SAM]\nbyline: S") fails Problem { line: 6, .. }
  expect roster("[contributor a,b]\nbyline: S") fails Problem { line: 1, .. }
}

table Gap | text: Str {
  nothing | ""
  space   | " "
  dot     | "."
  initial | ". "
  hyphen  | "-"
}

test "a name is public just when its owner's byline has it as a word" (gaps: [Gap; 5]) {
  // The byline has the letters of "A Joan B", with any of the gaps between them.
  var byline = "A"
  for at, letter in ["J", "o", "a", "n", "B"] { byline.add("{gaps[at].text}{letter}") }

  people = roster("[contributor j]\nname: Joan\nbyline: {byline}")
  if gaps.map(gap => gap == :nothing) == [false, true, true, true, false] {
    expect people.check_printable("love, Joan", "this text", none) == []
  } else {
    expect people.check_printable("love, Joan", "this text", none) fails Problem { .. }
  }
}

// Option-space types a no-break space on a Mac, where # is Option-3.
table Key  | text: Str | is_space: Bool {
  letter   | "a"       | false
  digit    | "1"       | false
  hash     | "#"       | false
  space    | " "       | true
  tab      | "\t"      | true
  no_break | "\u{a0}"  | true
}

test "a contributor's line is refused just when it has a note" (keys: [Key; 6]) {
  (first, second) =
    each(("name: N", "byline"), ("byline: B", "name"), ("byline: B\nname: N", "contact"))
  source = "[contributor c]\n{first}\n{second}: x{keys.map(key => key.text).join("")}"
  var has_note = false
  for at in 1..keys.size {
    if keys[at - 1].is_space and keys[at] == :hash and keys.get(at + 1) != :digit {
      has_note = true
    }
  }

  if has_note {
    expect roster(source) fails Problem { message: "a comment needs its own line", .. }
  } else {
    expect roster(source) succeeds
  }
}

table Separator | text: Str {
  nothing       | ""
  space         | " "
  hyphen        | "-"
  dash          | " – "
  brackets      | ") ("
  dot           | "."
  slash         | "/"
}

table Neighbour | text: Str {
  nothing       | ""
  letters       | "tel"
  digits        | "0044"
  code          | "+44 (0)"
}

type Digit = Int where 0 <= it <= 9

fn written(digits: [Digit], gaps: [Separator]) -> Text {
  List.filled_by(digits.size, at => "{gaps[at].text}{digits[at]}").join("")
}

fn is_refused(details: Str, text: Str) -> Bool {
  people = roster("[contributor c]\n{details}")
  _ = people.check_printable(text, "this text", none) catch _ { return true }
  false
}

test "a number's last nine digits are refused, however either is written" (
  digits: [Digit; 9],
  listed: [Separator; 9],
  typed: [Separator; 9],
  around: [Neighbour; 3],
) {
  contact = "ring {around[0].text}{written(digits, listed)} after 6"
  text = "{around[1].text}{written(digits, typed)}{around[2].text}"
  expect is_refused("byline: B\ncontact: {contact}", text)

  // Only a private contact has a phone number.
  expect not is_refused("byline: B\nname: {contact}", text)
  expect not is_refused("byline: {contact}\ncontact: {contact}", text)
}

test "fewer digits, or digits with a word among them, aren't the number" (
  digits: [Digit; 9],
  gaps: [Separator; 9],
) {
  (whole, cut) = (written(digits, gaps), each(1..9))
  broken = "{written(digits[..cut], gaps)} or {written(digits[cut..], gaps)}"
  expect not is_refused("byline: B\ncontact: ring 0{whole}", broken)
  expect not is_refused("byline: B\ncontact: ring 0{whole}", written(digits[1..], gaps))
  expect not is_refused("byline: B\ncontact: ring {broken}", whole)
}

test "a word of a name is no part just when its owner's byline has that word" {
  (word, with_word, without) = each(
    ("Ed", "ÉD's", "E.D."),
    ("Sam", "Sam T.", "SamTempest"),
    ("Sa'd", "Sa'd", "Sadie"),
    ("花子", "花子ちゃん", "花の子"),
  )
  name = "[contributor c]\nname: {word} Okafor"
  text = "{word}, {word.replace("'", "")}"
  expect roster("{name}\nbyline: {with_word}").check_printable(text, "this text", none) == []
  expect roster("{name}\nbyline: {without}").check_printable(text, "this text", none) != []
}
