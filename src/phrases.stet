// Looks for names and contact details in text, however they're capitalised, accented or spaced.
import unicode
import ./privacy/symbols { is_unspaced, is_vowel_sign, role }

// Each phrase is kept as its words run together, so "O'Neill" matches "ONeill" and "O Neill".
pub type Phrases {
  details: Map<Text, List<Detail>> = Map(),
  with_initial: Set<Text> = Set(),
  longest: Int = 0,
  number_endings: Map<Text, Int> = Map(),
}

// `line` is the line of the text on which the phrase begins, from 1.
pub data Match { id: Int, line: Int }

// Words such as "Samira" and "Okafor", each with the names that have it.
pub type NameParts { details: Map<Text, List<Detail>> = Map(), longest: Int = 0 }

// `own_words` are in its owner's byline, and are never taken for it, as "don't" isn't for Don.
data Detail { id: Int, own_words: List<Text> }

// To find more, the search goes by `text` and `gap`, and so may cut a reader's word into several.
// `spelling` keeps the vowel signs that `text` drops, and `seen_gap` is the gap that a reader sees.
pub type Word { text: Text = "", spelling: Text = "", line: Int, gap: Gap, seen_gap: Gap }

// What's between a word and the one before. There's nothing in Chinese, say, or at a soft hyphen.
type Gap = nothing | apostrophe | sign

// "I can't. I'm sorry" doesn't have the name Tim in it. Only a phrase that begins with one of these
// as a word, as "T. Smith" does, can be found starting at one.
const contraction_endings: List<Text> = ["t", "s", "d", "m", "ll", "re", "ve"]

// A phone number's last nine digits are the same with a country code as without.
const ending_digits = 9

pub fn Phrases.new() -> Phrases { Phrases {} }

pub fn Phrases.add(edit self, phrase: Str, byline: Str, id: Int) {
  parts = spellings(phrase)
  key = parts.join("")
  if parts.first() is some(first) and contraction_endings.has(first) { @with_initial.add(key) }
  @longest = max(@longest, key.size)
  @details.get_or_insert(key, []).push(Detail.new(phrase, byline, id))
}

// Adds the last digits of each long number in `contact`.
pub fn Phrases.add_numbers(edit self, contact: Str, id: Int) {
  for number in long_numbers(words(contact)) {
    @number_endings[number.digits.last_bytes(ending_digits)] = id
  }
}

// Returns each @ that has the characters of an address on both sides, as far as those run.
pub fn email_addresses(contact: Str) -> List<Text> {
  var addresses = List<Text>()
  parts = contact.split('@').list()
  for at in 1..parts.size {
    (_, user) = unicode.split_suffix_where(parts[at - 1], is_in_address)
    (host, _) = unicode.split_prefix_where(parts[at], is_in_address)
    if not user.is_empty() and not host.is_empty() { addresses.push("{user}@{host}") }
  }

  addresses
}

fn is_in_address(char: Char) -> Bool {
  char is '.' | '_' | '+' | '-' or role(char) is not :sign | :apostrophe
}

// Returns whichever begins first: a phrase as whole words, or a number's ending.
pub fn Phrases.find(self, found: [Word]) -> Match? {
  hits = [@first_phrase(found), @first_number(found)].filter_map(hit => hit)
  first = try hits.min_by(hit => hit.start)
  Match { id: first.id, line: found[first.start].line }
}

// `start` is the index of the word in which it begins.
data Hit { id: Int, start: Int }

fn Phrases.first_phrase(self, found: [Word]) -> Hit? {
  for start, first in found {
    var key = ""
    for at, word in found[start..] {
      if key.size + word.text.size > @longest { break }
      key.add(word.text)
      details = @details.get(key) else continue
      if first.ends_contraction() and not @with_initial.has(key) { continue }
      if details.last_where(each => each.is_meant(found, start, start + at + 1)) is some(detail) {
        return Hit { id: detail.id, start }
      }
    }
  }

  none
}

fn Phrases.first_number(self, found: [Word]) -> Hit? {
  for number in long_numbers(found) {
    for at in 0..=number.digits.size - ending_digits {
      if @number_endings.get(number.digits[at..at + ending_digits]) is some(id) {
        return Hit { id, start: number.word_of_digit[at] }
      }
    }
  }

  none
}

// Digits with no letter between them. They're kept as 0 to 9, whatever script they were in.
data Number { digits: Text = "", word_of_digit: List<Int> = [] }

fn long_numbers(found: [Word]) -> List<Number> {
  var numbers = List<Number>(), follows_digit = false
  for at, word in found {
    for char in word.text.chars {
      digit = unicode.digit_value(char)
      if digit is some(value) {
        if not follows_digit { numbers.push(Number {}) }
        edit number = numbers[numbers.size - 1]
        number.digits.add_int(value)
        number.word_of_digit.push(at)
      }

      follows_digit = digit is not none
    }
  }

  numbers.retain(number => number.digits.size >= ending_digits)
  numbers
}

pub fn NameParts.new() -> NameParts { NameParts {} }

// Adds the name's parts, but for those that its owner's byline has.
pub fn NameParts.add(edit self, name: Str, byline: Str, id: Int) {
  for part in Set.of(parts_of(name)) {
    if has_part(byline, part) { continue }
    key = spellings(part).join("")
    @longest = max(@longest, key.size)
    @details.get_or_insert(key, []).push(Detail.new(part, byline, id))
  }
}

// Returns a match for each name that has a part, each time that the part is found.
pub fn NameParts.find_all(self, found: [Word]) -> List<Match> {
  var matches = List<Match>()
  each_spelling(found, @longest, (key, start, end) => {
    details = @details.get(key) else return
    for detail in details {
      if detail.is_meant(found, start, end) {
        matches.push(Match { id: detail.id, line: found[start].line })
      }
    }
  })

  matches
}

// Visits each word, and each run of words that a reader would take for one, up to a size. It's
// given with the indexes at which it starts and ends.
fn each_spelling(found: [Word], longest: Int, visit: fn(Str, Int, Int)) {
  for start, first in found {
    if first.ends_contraction() { continue }
    var key = ""
    for at, word in found[start..] {
      if at > 0 and (word.gap == :sign or word.ends_contraction()) { break }
      if key.size + word.text.size > longest { break }
      key.add(word.text)
      visit(key, start, start + at + 1)
    }
  }
}

// Returns the words of two letters or more. Both "O'Neill" and "Neill" are parts of "O'Neill".
fn parts_of(name: Str) -> List<Text> {
  typed = unicode.split_where(name, char => role(char) == :sign)
    + unicode.split_where(name, char => role(char) is :sign | :apostrophe | :joiner)
  typed.filter(part => letter_count(part) >= 2).map(part => "{part}")
}

fn letter_count(word: Str) -> Int {
  unicode.nfc(word)
    .char_list()
    .count(char => role(char) is :letter | :lone and not unicode.is_digit(char))
}

fn Word.ends_contraction(self) -> Bool { @gap == :apostrophe and contraction_endings.has(@text) }

// A word that the phrase itself spells isn't kept, or the byline MaryJane would let "MaryJane Wu"
// get past.
fn Detail.new(phrase: Str, byline: Str, id: Int) -> Detail {
  letters = run_together(words(phrase))
  own_words = whole_words(byline).filter(word => not spells(letters, word.replace("'", "")))
  Detail { id, own_words }
}

// Whether the word is among the letters, with no vowel sign added to its last.
fn spells(letters: Str, word: Str) -> Bool {
  letters.split_text(word)[1..].any(after => not begins_with(after, is_vowel_sign))
}

fn begins_with(text: Str, is_wanted: fn(Char) -> Bool) -> Bool {
  text.decode_char(0) is some((first, _)) and is_wanted(first)
}

// Whether the match from `start` to `end` is clear of its owner's own words.
fn Detail.is_meant(self, found: [Word], start: Int, end: Int) -> Bool {
  for at in start..end {
    if @own_words.any(word => is_in_whole_word(found, at, word)) { return false }
  }

  true
}

// This looks no further than the word could reach, however long the text's own word is.
fn is_in_whole_word(found: [Word], at: Int, word: Str) -> Bool {
  var start = at, end = at + 1
  while not is_boundary(found, start) and end - start <= word.size { start -= 1 }
  while not is_boundary(found, end) and end - start <= word.size { end += 1 }
  as_read(found[start..end]) == word
}

// Whether `text` has the phrase word for word. Unlike `find`, this doesn't run words together, or
// look inside them.
pub fn has_words(text: Str, phrase: Str) -> Bool {
  (found, wanted) = (whole_words(text), whole_words(phrase))
  for start in 0..found.size {
    if found[start..].first_items(wanted.size) == wanted { return true }
  }

  false
}

// A part is also there if it's run together, as "O'Neill" is in "ONeill".
fn has_part(byline: Str, part: Str) -> Bool {
  (found, wanted) = (words(byline), run_together(words(part)))
  var is_found = has_words(byline, part)
  each_spelling(found, wanted.size, (_, start, end) => {
    is_whole = is_boundary(found, start) and is_boundary(found, end)
    if is_whole and run_together(found[start..end]) == wanted { is_found = true }
  })

  is_found
}

// Returns the words as a reader sees them, however the search cuts them up.
fn whole_words(text: Str) -> List<Text> {
  found = words(text)
  var whole = List<Text>(), start = 0
  for end in 1..=found.size {
    if is_boundary(found, end) {
      whole.push(as_read(found[start..end]))
      start = end
    }
  }

  whole
}

// Whether a whole word begins or ends just before index `at`. Of the apostrophes inside a word,
// only those in "Don's" and "O'Neill" part it, and not those in "don't", "I'm" or "Ra'ed".
fn is_boundary(found: [Word], at: Int) -> Bool {
  if is_apart(found, at) { return true }
  (before, word) = (found[at - 1], found[at])
  if word.seen_gap != :apostrophe { return false }
  is_possessive = word.text == "s" and is_apart(found, at + 1)
  follows_initial = before.text.char_count() == 1 and is_apart(found, at - 1)
  is_possessive or (follows_initial and not contraction_endings.has(word.text))
}

fn is_apart(found: [Word], at: Int) -> Bool {
  at == 0
    or at == found.size
    or found[at].seen_gap == :sign
    or found[at - 1..=at].any(word => begins_with(word.text, is_unspaced))
}

fn run_together(pieces: [Word]) -> Text { pieces.map(piece => piece.spelling).join("") }

// This keeps apostrophes, since "Ben'd" isn't "bend".
fn as_read(pieces: [Word]) -> Text {
  var word = ""
  for at, piece in pieces {
    if at > 0 and piece.seen_gap == :apostrophe { word.add("'") }
    word.add(piece.spelling)
  }

  word
}

// Whether `text` has the phrase, or any word of it but an initial, even inside a longer word.
pub fn has_any_of(text: Str, phrase: Str) -> Bool {
  (letters, wanted) = (spellings(text).join(""), spellings(phrase))
  (wanted + [wanted.join("")]).any(word => word.size > 1 and letters.contains(word))
}

fn spellings(text: Str) -> List<Text> { words(text).map(word => word.text) }

// Returns the runs of letters and digits, in lower case and without accents. In a script that has
// no spaces, each character is a word.
pub fn words(text: Str) -> List<Word> {
  var found = List<Word>(), is_in_word = false, gap: Gap = :sign, line = 1
  var seen_gap: Gap = :sign
  for symbol in symbols.of(text) {
    if symbol == :line_break { line += 1 }
    match symbol {
      :letter(char) => {
        if not is_in_word { found.push(Word { line, gap, seen_gap }) }
        found[found.size - 1].text.push_char(char)
        found[found.size - 1].spelling.push_char(char)
        (is_in_word, gap) = (true, :nothing)
      }
      :lone(char) => {
        found.push(Word { text: "{char}", spelling: "{char}", line, gap, seen_gap })
        (is_in_word, gap) = (false, :nothing)
      }
      :vowel_sign(char) => if seen_gap == :nothing {
        found[found.size - 1].spelling.push_char(char)
      }
      // One that doesn't follow a letter is a quotation mark.
      :apostrophe => (is_in_word, gap) = (false, if is_in_word { :apostrophe } else { :sign })
      :joiner | :edge => (is_in_word, gap) = (false, if gap == :nothing { :nothing } else { :sign })
      :sign | :line_break => (is_in_word, gap) = (false, :sign)
    }

    seen_gap = match symbol {
      :letter(_) | :lone(_) => :nothing
      :vowel_sign(_) | :joiner => seen_gap
      :apostrophe if seen_gap == :nothing => :apostrophe
      :apostrophe | :edge | :sign | :line_break => :sign
    }
  }

  found
}
