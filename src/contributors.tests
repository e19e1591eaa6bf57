import ./sections { Problem }

fn roster(source: Str) -> Roster {
  var people = Roster.new()
  for section in sections.parse(source)[1..] { people.add(section.heading[1], section) }
  people
}

fn Roster.credited(self, ids: Str) -> List<Text> {
  @credit(Field { key: "by", value: ids, line: 9 }).map(byline => byline.text)
}

// Each number is the line of a `name` or a `contact`.
type Verdict = refused(Int) | warned(List<Int>) | clear

// `details` follow a contributor's heading, which is line 1.
fn verdict(details: Str, text: Str) -> Verdict {
  match roster("[contributor c]\n{details}").search(text) {
    :detail(found) => :refused(found.detail_line)
    :name_parts([]) => :clear
    :name_parts(parts) => :warned(parts.map(part => part.detail_line))
  }
}

fn is_refused(details: Str, text: Str) -> Bool { verdict(details, text) is :refused(_) }

const two = """
  [contributor sam]
  name: Samira Okafor
  byline: Sam Tempest
  [contributor jo]
  byline: j.
  """

test "a piece is credited with its contributors' bylines" {
  expect roster(two).credited("Jo, sam") == ["j.", "Sam Tempest"]
}

test "an unknown id is refused, so it's never printed as a name" {
  expect roster(two).credited(each("Samira Okafor", "sam,")) fails Problem { line: 9, .. }
}

test "a contributor needs a byline and an id of their own" {
  expect roster("[contributor sam]\nname: Samira Okafor") fails Problem { line: 1, .. }
  expect roster("{two}\n[contributor SAM]\nbyline: S") fails Problem { line: 6, .. }
  expect roster("[contributor a,b]\nbyline: S") fails Problem { line: 1, .. }
}

table Gap | text: Str {
  nothing | ""
  space   | " "
  dot     | "."
  initial | ". "
  hyphen  | "-"
}

test "a name is public just when its owner's byline has it as a word" (gaps: [Gap; 5]) {
  // The byline has the letters of "A Joan B", with any of the gaps between them.
  var byline = "A"
  for at, letter in ["J", "o", "a", "n", "B"] { byline.add("{gaps[at].text}{letter}") }

  is_word = gaps.map(gap => gap == :nothing) == [false, true, true, true, false]
  expect verdict("name: Joan\nbyline: {byline}", "love, Joan")
    == if is_word { :clear } else { :refused(2) }
}

// Option-space types a no-break space on a Mac, where # is Option-3.
table Key  | text: Str | is_space: Bool {
  letter   | "a"       | false
  digit    | "1"       | false
  hash     | "#"       | false
  space    | " "       | true
  tab      | "\t"      | true
  no_break | "\u{a0}"  | true
}

test "a contributor's line is refused just when it has a note" (keys: [Key; 6]) {
  (first, second) =
    each(("name: N", "byline"), ("byline: B", "name"), ("byline: B\nname: N", "contact"))
  source = "[contributor c]\n{first}\n{second}: x{keys.map(key => key.text).join("")}"
  var has_note = false
  for at in 1..keys.size {
    if keys[at - 1].is_space and keys[at] == :hash and keys.get(at + 1) != :digit {
      has_note = true
    }
  }

  if has_note {
    expect roster(source) fails Problem { message: "a comment needs its own line", .. }
  } else {
    expect roster(source) succeeds
  }
}

table Separator | text: Str {
  nothing       | ""
  space         | " "
  hyphen        | "-"
  dash          | " – "
  brackets      | ") ("
  dot           | "."
  slash         | "/"
}

table Neighbour | text: Str {
  nothing       | ""
  letters       | "tel"
  digits        | "0044"
  code          | "+44 (0)"
}

type Digit = Int where 0 <= it <= 9

fn written(digits: [Digit], gaps: [Separator]) -> Text {
  List.filled_by(digits.size, at => "{gaps[at].text}{digits[at]}").join("")
}

test "a number's last nine digits are refused, however either is written" (
  digits: [Digit; 9],
  listed: [Separator; 9],
  typed: [Separator; 9],
  around: [Neighbour; 3],
) {
  contact = "ring {around[0].text}{written(digits, listed)} after 6"
  text = "{around[1].text}{written(digits, typed)}{around[2].text}"
  expect is_refused("byline: B\ncontact: {contact}", text)

  // Only a private contact has a phone number.
  expect not is_refused("byline: B\nname: {contact}", text)
  expect not is_refused("byline: {contact}\ncontact: {contact}", text)
}

test "fewer digits, or digits with a word among them, aren't the number" (
  digits: [Digit; 9],
  gaps: [Separator; 9],
) {
  (whole, cut) = (written(digits, gaps), each(1..9))
  broken = "{written(digits[..cut], gaps)} or {written(digits[cut..], gaps)}"
  expect not is_refused("byline: B\ncontact: ring 0{whole}", broken)
  expect not is_refused("byline: B\ncontact: ring 0{whole}", written(digits[1..], gaps))
  expect not is_refused("byline: B\ncontact: ring {broken}", whole)
}

test "a word of a name is no part just when its owner's byline has that word" {
  (word, with_word, without) = each(
    ("Ed", "ÉD's", "E.D."),
    ("Sam", "Sam T.", "SamTempest"),
    ("Sa'd", "Sa'd", "Sadie"),
    ("花子", "花子ちゃん", "花の子"),
  )
  name = "name: {word} Okafor"
  text = "{word}, {word.replace("'", "")}"
  expect verdict("{name}\nbyline: {with_word}", text) == :clear
  expect verdict("{name}\nbyline: {without}", text) is :warned(_)
}

// What a byline may have on each side of a name, and whether that leaves the name a whole word.
table Before  | text: Str   | is_apart: Bool {
  nothing     | ""          | true
  quote       | "'"         | true
  hyphen      | "Ann-"      | true
  elided      | "O’"        | true
  unspaced    | "花"        | true
  letters     | "Gor"       | false
  vowel_sign  | "सि"        | false
  apostrophe  | "Ra'"       | false
  soft_hyphen | "Gor\u{ad}" | false
  okina       | "Kaʻ"       | false
  circled     | "Ⓐ"         | false
}

table After    | text: Str   | is_apart: Bool {
  nothing      | ""          | true
  quote        | "'"         | true
  hyphen       | "-Ann"      | true
  possessive   | "’s"        | true
  trade_mark   | "™"         | true
  footnote     | "²"         | true
  unspaced     | "ちゃん"    | true
  letters      | "na"        | false
  vowel_sign   | "ा"         | false
  vowel_below  | "\u{0942}"  | false
  contraction  | "'t"        | false
  future       | "’ll"       | false
  turned_quote | "‘t"        | false
  apostrophe   | "'sa"       | false
  soft_hyphen  | "\u{ad}ald" | false
  circled      | "ⓐ"         | false
}

test "a byline makes a name public only by having it whole, and can always be signed with" {
  (name, before, after) = (each("Don", "अमित", "অমিত"), each(Before.all), each(After.all))
  byline = "The {before.text}{name}{after.text} Show"
  is_private = not (before.is_apart and after.is_apart)
  (whole, in_part) = ("byline: {byline}\nname: {name}", "byline: {byline}\nname: {name} Wu")

  expect is_refused(whole, "{byline}, that's {name}") == is_private
  expect is_refused("byline: {byline}\ncontact: @{name}", "love, {name}") == is_private
  expect verdict(in_part, "{byline}, that's {name}")
    == if is_private { :warned([3]) } else { :clear }
  expect verdict(whole, unicode.upper(byline)) == :clear and verdict(in_part, byline) == :clear
}

test "a name of several words is public only with the same words" {
  (name, byline) = each(
    ("Mary Don", "Mary Don't"),
    ("अमित शर्मा", "अमिता शर्मा"),
    ("शर्मा अमित", "शर्मा अमिता"),
    ("राज शर्मा", "राजू शर्मा"),
    ("राजू शर्मा", "राज शर्मा"),
  )
  expect is_refused("byline: {byline}\nname: {name}", name)
  expect not is_refused("byline: {byline}\nname: {name}", byline)
}

test "a byline's word that's spelled as in the name doesn't hide the name" {
  (name, byline, text) = each(
    ("Mary Jane Wu", "MaryJane", "MaryJane Wu"),
    ("Deandre Wu", "De'Andre", "De'Andre Wu"),
    ("Ben", "Bend It", "Ben'd been there"),
    ("Don", "Dons", "Don's"),
    ("सीता", "सी. ता.", "सीता"),
  )
  expect is_refused("byline: {byline}\nname: {name}", text)
}

test "a byline's longer word may still be another member's name" {
  (sam, jo) = ("byline: Don't Tell Mum\nname: Don", "byline: J\nname: Don")
  (details, line) = each(("{sam}\n[contributor j]\n{jo}", 6), ("{jo}\n[contributor s]\n{sam}", 3))
  expect verdict(details, "I don't") == :refused(line)
  expect verdict(details.replace("name: Don", "name: Don Wu"), "I don't") == :warned([line])
}

test "accents and optional marks don't stop a byline from having a name" {
  (name, byline) = each(("Zoe", "ZOË"), ("דנה", "דָּנָה"), ("محمد", "مُحَمَّد"), ("जोया", "ज़ोया"))
  expect not is_refused("byline: {byline}\nname: {name}", name)
}

table Address | text: Str {
  plain       | "sam@example.org"
  punctuated  | "s.o_k+zine-7@mail.example-club.co.uk"
  accented    | "zoe\u{308}@café.fr"
  hindi       | "अमित@डाक.भारत"
  short       | "q@7"
  hidden      | "kit\u{200b}@example.net"
}

// What may stand between an address and the rest of its line.
table Divider | text: Str {
  space       | " "
  no_break    | "\u{a0}"
  comma       | ","
  slash       | "/"
  label       | " or e-mail:"
  note        | "(work)"
  brackets    | "> <"
  quotes      | "' '"
  full_stop   | ". "
  number      | ", 07700 900123;"
}

test "each address in a contact is a detail of that line, unless the byline has it" (
  listed: [Address; 3],
  dividers: [Divider; 4],
  typed: Address,
  signed: Address,
) {
  var contact = "try{dividers[3].text}"
  for at, address in listed { contact.add("{address.text}{dividers[at].text}") }

  (details, text) = ("byline: Ask {signed.text}\ncontact: {contact}me", "Write to {typed.text}.")
  if listed.has(typed) and typed != signed {
    expect verdict(details, text) == :refused(3)
  } else {
    expect verdict(details, text) == :clear
  }

  expect is_refused(details, "{contact}me")
  expect is_refused(details, "+44 7700 900123") == dividers.has(:number)
}

test "less than an address isn't a detail" {
  (contact, text) = each(
    ("jo.sam@example.org (work)", "sam@example.org"),
    ("sam@example.org.uk (work)", "sam@example.org"),
    ("insta @canalkid", "canalkid"),
    ("sam@ home", "Sam"),
  )
  expect not is_refused("byline: B\ncontact: {contact}", text)
}

// Unicode has no small capital X.
table Style      | alphabet: Str {
  plain          | "abcdefghijklmnopqrstuvwxyz"
  small_capitals | "ᴀʙᴄᴅᴇꜰɢʜɪᴊᴋʟᴍɴᴏᴘꞯʀꜱᴛᴜᴠᴡxʏᴢ"
  filled_circles | "🅐🅑🅒🅓🅔🅕🅖🅗🅘🅙🅚🅛🅜🅝🅞🅟🅠🅡🅢🅣🅤🅥🅦🅧🅨🅩"
  filled_squares | "🅰🅱🅲🅳🅴🅵🅶🅷🅸🅹🅺🅻🅼🅽🅾🅿🆀🆁🆂🆃🆄🆅🆆🆇🆈🆉"
}

fn Style.apply(self, text: Str) -> Text {
  letters = @alphabet.char_list()
  text.char_list()
    .map(char => {
      if char is 'a'..='z' { "{letters[Int(char) - Int('a')]}" } else { "{char}" }
    })
    .join("")
}

test "each styled letter is read as its own plain one, and as no other" {
  (style, listed) = (each(Style.all), each(Style.plain.alphabet.char_list()))
  refused = Style.plain.alphabet.char_list().filter(typed => {
    is_refused("byline: B\nname: k{listed}7", style.apply("k{typed}7"))
  })

  expect refused == [listed]
}

test "the style of a byline, a detail or a text changes no refusal or warning" {
  styles = [each(Style.all), each(Style.all), each(Style.all)]
  for byline in ["tempest", "don", "don's diary", "don't tell mum", "donald"] {
    for (key, detail) in [("name", "don"), ("name", "don wu"), ("contact", "don@zine.org (work)")] {
      styled = "byline: {styles[0].apply(byline)}\n{key}: {styles[1].apply(detail)}"
      for text in ["love, don", "a donkey", "i don't", "mx wu's", "don wu", "don@zine.org"] {
        expect verdict(styled, styles[2].apply(text))
          == verdict("byline: {byline}\n{key}: {detail}", text)
      }
    }
  }
}

test "a name is read the same with its styles mixed, or with a letter shown as an emoji" {
  signature =
    "{each(Style.all).apply("d")}{each("o", "ᴏ", "🅾\u{fe0f}")}{each(Style.all).apply("n")}"
  expect is_refused("byline: B\nname: Don", signature)
  expect not is_refused("byline: {signature}\nname: Don", "{signature}, or Don")
}
