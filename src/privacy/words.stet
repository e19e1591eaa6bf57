// Joins tokens into the words that a reader sees. A word keeps the vowel signs and apostrophes that
// its tokens' letters leave out, since राजू isn't राज, and "Ben'd" isn't "bend".
import ./symbols
import ./tokens { Gap, Tokens }

pub fn of(tokens: Tokens) -> List<Text> {
  var words = List<Text>(), start = 0
  for end in 1..=tokens.count() {
    if is_boundary(tokens, end) {
      words.push(join(tokens, start, end))
      start = end
    }
  }

  words
}

// Returns the word that a token is in. It gives up on one that's sure to be over `longest` bytes,
// so that a huge word isn't read again for each of its tokens.
pub fn around(tokens: Tokens, at: Int, longest: Int) -> Text? {
  var start = at, end = at + 1
  while not is_boundary(tokens, start) and end - start <= longest { start -= 1 }
  while not is_boundary(tokens, end) and end - start <= longest { end += 1 }
  if tokens.letters(start, end).size > longest { return none }
  join(tokens, start, end)
}

// Whether a word begins or ends just before token `at`. Of the apostrophes inside a word, only
// those in "Don's" and "O'Neill" part it, and not those in "don't", "I'm" or "Ra'ed".
pub fn is_boundary(tokens: Tokens, at: Int) -> Bool {
  if is_apart(tokens, at) { return true }
  if seen_gap(tokens, at) != :apostrophe { return false }
  is_possessive = tokens.letters_at(at) == "s" and is_apart(tokens, at + 1)
  follows_initial = tokens.letters_at(at - 1).char_count() == 1 and is_apart(tokens, at - 1)
  is_possessive or (follows_initial and not tokens.could_end_contraction(at))
}

// In a script with no spaces, each character counts as a word.
fn is_apart(tokens: Tokens, at: Int) -> Bool {
  at == 0
    or at == tokens.count()
    or seen_gap(tokens, at) == :sign
    or is_unspaced(tokens.letters_at(at - 1))
    or is_unspaced(tokens.letters_at(at))
}

fn is_unspaced(letters: Str) -> Bool {
  letters.decode_char(0) is some((first, _)) and symbols.is_unspaced(first)
}

// Returns what a reader sees between a token and the one before.
fn seen_gap(tokens: Tokens, at: Int) -> Gap {
  var gap: Gap = :nothing
  for symbol in reverse tokens.symbols_at(at - 1) {
    match symbol {
      :letter(_) | :lone(_) => break
      :vowel_sign(_) | :joiner => {}
      :apostrophe if gap == :nothing => gap = :apostrophe
      :apostrophe | :edge | :sign | :line_break => return :sign
    }
  }

  gap
}

fn join(tokens: Tokens, start: Int, end: Int) -> Text {
  var word = ""
  for at in start..end {
    if at > start and seen_gap(tokens, at) == :apostrophe { word.add("'") }
    add_spelling(edit word, tokens, at)
  }

  word
}

// Returns the letters and vowel signs of a range of tokens, run together.
pub fn spelling(tokens: Tokens, start: Int, end: Int) -> Text {
  var spelled = ""
  for at in start..end { add_spelling(edit spelled, tokens, at) }
  spelled
}

fn add_spelling(edit spelled: Text, tokens: Tokens, at: Int) {
  for symbol in tokens.symbols_at(at) {
    match symbol {
      :letter(char) | :lone(char) | :vowel_sign(char) => spelled.push_char(char)
      :joiner => {}
      :apostrophe | :edge | :sign | :line_break => return
    }
  }
}

test "a reader sees fewer words than there are tokens" {
  expect of(Tokens.of("Don‘t, Zo\u{ad}ë™ O'Neill's राजू 花子"))
    == ["don't", "zoe", "tm", "o", "neill", "s", "राजू", "花", "子"]
}

test "U+2065 parts words, unlike other invisible characters" {
  expect of(Tokens.of("a\u{2064}b\u{2065}c")) == ["ab", "c"]
}
