fn contains(text: Str, phrase: Str) -> Bool {
  var only = Phrases.new()
  only.add(phrase, 0)
  only.find(text) is not none
}

test "a phrase is found however it's written" {
  expect contains("love,\nZOE\n  O’NEILL's cat", "Zoë O'Neill")
  expect contains("ring 07700-900123.", "07700 900 123")
  expect contains("(Sam@Example.org)", "sam@example.org")
  expect contains("私は山田花子です", "山田 花子")
}

test "part of a word or of a phrase doesn't count" {
  expect not contains("the same samba", "Sam")
  expect not contains("Zoe and O'Neill", "Zoe O'Neill")
  expect not contains("a - b", "-")
}
