import unicode

fn contains(text: Str, phrase: Str) -> Bool {
  var only = Search.new()
  only.add(:whole(Phrase { text: phrase }), 1)
  only.first_detail(Tokens.of(text)) is not none
}

test "a phrase is found however it's written" {
  expect contains("love,\nZOE\n  O’NEILL's cat", "Zoë O'Neill")
  expect contains("ring 07700-900123.", "07700 900 123")
  expect contains("(Sam@Example.org)", "sam@example.org")
  expect contains("私は山田花子です", "山田 花子")
}

test "part of a word or of a phrase doesn't count" {
  expect not contains("the same samba", "Sam")
  expect not contains("Zoe and O'Neill", "Zoe O'Neill")
  expect not contains("a - b", "-")
  expect not contains("ミルク", "ルーク")
}

fn chars_where(is_wanted: fn(Char) -> Bool) -> List<Char> {
  var found = List<Char>()
  for code in 0..0xf0000 {
    char = Char.of(u32(code)) else continue
    if unicode.category(char) != :unassigned and is_wanted(char) { found.push(char) }
  }

  found
}

fn is_spelling(char: Char) -> Bool {
  unicode.category(char).label is "Lu" | "Ll" | "Lt" | "Lo" | "Mn" | "Mc" | "Me" | "Nd"
    and not unicode.is_default_ignorable(char)
}

test "no sign, and nothing invisible, hides a name that it's next to" {
  hiding = chars_where(char => not is_spelling(char) and not contains("by{char}Sam{char}x", "Sam"))
  expect hiding == []
}

test "a name is found in capitals, whatever its letters" {
  hiding = chars_where(
    char => unicode.is_lower(char) and not contains(unicode.upper("a{char}a"), "a{char}a")
  )
  expect hiding == []
}

// The letters that Europe's alphabets and Vietnamese add to ours, and how they're typed without.
const plain_spellings: List<(Text, Text)> = [
  ("áàâäãåāăąảạấầẩẫậắằẳẵặ", "a"),
  ("æ", "ae"),
  ("çćčċ", "c"),
  ("ďđð", "d"),
  ("éèêëēėęěẻẽẹếềểễệə", "e"),
  ("ğģġ", "g"),
  ("ħ", "h"),
  ("íìîïīįıỉĩị", "i"),
  ("ķ", "k"),
  ("łĺľļŀ", "l"),
  ("ñńňņŋ", "n"),
  ("óòôöõøőơỏọốồổỗộớờởỡợ", "o"),
  ("œ", "oe"),
  ("ŕř", "r"),
  ("śšşș", "s"),
  ("ß", "ss"),
  ("ťţțŧ", "t"),
  ("þ", "th"),
  ("úùûüūůűųưủũụứừửữự", "u"),
  ("ŵẁẃẅ", "w"),
  ("ýŷÿỳỷỹỵ", "y"),
  ("źżž", "z"),
]

test "a name is found with its accents or without" {
  for (letters, plain) in plain_spellings {
    for letter in letters.chars {
      (accented, typed) = ("Ma{letter}a", "Ma{plain}a")
      expect contains(accented, typed) and contains(typed, accented)
      expect contains(unicode.upper(accented), typed)
    }
  }
}

test "a name is found anywhere in a script that has no spaces" {
  script = each("han", "hiragana", "katakana", "thai", "lao", "khmer", "myanmar")
  hiding = chars_where(char => {
    unicode.script(char).name == script
      and unicode.category(char) == :other_letter
      and not contains("{char}".repeat(4), "{char}".repeat(2))
  })

  expect hiding == []
}

test "a name doesn't begin at the end of a contraction" {
  apostrophe = each("'", "’", "\u{2bc}", "´")
  ending = each("t", "s", "d", "m", "ll", "re", "ve")
  expect not contains("we{apostrophe}{ending} in a", "{ending}ina")
  expect not contains(unicode.upper("we{apostrophe}{ending} in a"), "{ending}ina")

  // But it may follow an apostrophe, be quoted, or have such an ending of its own.
  expect contains("d{apostrophe}{ending}ina", "{ending}ina")
  expect contains("by {apostrophe}{ending} ina{apostrophe}", "{ending}ina")
  expect contains("Tina{apostrophe}{ending}", "Tina")
  expect contains("Tina{apostrophe}{ending}", "Tina{apostrophe}{ending}")
}

test "an initial isn't taken for the end of a contraction" {
  name = each("T. S. Smith", "D'Arcy", "M Okafor")
  expect contains("photo d'{name}", name)
}

test "a vowel sign is part of a name's spelling" {
  ignored =
    chars_where(char => unicode.category(char) == :spacing_mark and contains("र{char}म", "रम"))
  missed = chars_where(
    char => unicode.category(char) == :spacing_mark and not contains("र{char}म{char}", "र{char}म")
  )
  expect ignored == [] and missed == []
}
