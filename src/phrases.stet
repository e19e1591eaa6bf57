// Looks for names and contact details in text, however they're capitalised, accented or spaced.
import unicode
import ./privacy/contacts { ending_digits }
import ./privacy/symbols { is_vowel_sign, role }
import ./privacy/tokens { Tokens }
import ./privacy/words

// Each phrase is kept as its words run together, so "O'Neill" matches "ONeill" and "O Neill".
pub type Phrases {
  details: Map<Text, List<Detail>> = Map(),
  with_initial: Set<Text> = Set(),
  longest: Int = 0,
  number_endings: Map<Text, Int> = Map(),
}

// `line` is the line of the text on which the phrase begins, from 1.
pub data Match { id: Int, line: Int }

// Words such as "Samira" and "Okafor", each with the names that have it.
pub type NameParts { details: Map<Text, List<Detail>> = Map(), longest: Int = 0 }

// `own_words` are in its owner's byline, and are never taken for it, as "don't" isn't for Don.
data Detail { id: Int, own_words: List<Text> }

pub fn Phrases.new() -> Phrases { Phrases {} }

pub fn Phrases.add(edit self, phrase: Str, byline: Str, id: Int) {
  tokens = Tokens.of(phrase)
  key = tokens.all_letters
  if tokens.count() > 0 and tokens.could_end_contraction(0) { @with_initial.add(key) }
  @longest = max(@longest, key.size)
  @details.get_or_insert(key, []).push(Detail.new(phrase, byline, id))
}

// Adds the last digits of each long number in `contact`.
pub fn Phrases.add_numbers(edit self, contact: Str, id: Int) {
  for ending in contacts.number_endings(contact) { @number_endings[ending] = id }
}

// Returns whichever begins first: a phrase as whole words, or a number's ending.
pub fn Phrases.find(self, text: Tokens) -> Match? {
  hits = [@first_phrase(text), @first_number(text)].filter_map(hit => hit)
  first = try hits.min_by(hit => hit.start)
  Match { id: first.id, line: text.line_at(first.start) }
}

// `start` is the index of the token in which it begins.
data Hit { id: Int, start: Int }

// "I can't. I'm sorry" doesn't have the name Tim in it. Only a phrase that begins as "T. Smith"
// does can be found starting at the ending of a contraction.
fn Phrases.first_phrase(self, text: Tokens) -> Hit? {
  for start in 0..text.count() {
    for end in start + 1..=text.count() {
      key = text.letters(start, end)
      if key.size > @longest { break }
      details = @details.get(key) else continue
      if text.ends_contraction(start) and not @with_initial.has(key) { continue }
      if details.last_where(each => each.is_meant(text, start, end)) is some(detail) {
        return Hit { id: detail.id, start }
      }
    }
  }

  none
}

fn Phrases.first_number(self, text: Tokens) -> Hit? {
  for number in contacts.long_numbers(text) {
    for at in 0..=number.digits.size - ending_digits {
      if @number_endings.get(number.digits[at..at + ending_digits]) is some(id) {
        return Hit { id, start: number.token_of_digit[at] }
      }
    }
  }

  none
}

pub fn NameParts.new() -> NameParts { NameParts {} }

// Adds the name's parts, but for those that its owner's byline has.
pub fn NameParts.add(edit self, name: Str, byline: Str, id: Int) {
  for part in Set.of(parts_of(name)) {
    if has_part(byline, part) { continue }
    key = Tokens.of(part).all_letters
    @longest = max(@longest, key.size)
    @details.get_or_insert(key, []).push(Detail.new(part, byline, id))
  }
}

// Returns a match for each name that has a part, each time that the part is found.
pub fn NameParts.find_all(self, text: Tokens) -> List<Match> {
  var matches = List<Match>()
  text.each_unbroken_range(@longest, (start, end) => {
    details = @details.get(text.letters(start, end)) else return
    for detail in details {
      if detail.is_meant(text, start, end) {
        matches.push(Match { id: detail.id, line: text.line_at(start) })
      }
    }
  })

  matches
}

// Returns the words of two letters or more. Both "O'Neill" and "Neill" are parts of "O'Neill".
fn parts_of(name: Str) -> List<Text> {
  typed = unicode.split_where(name, char => role(char) == :sign)
    + unicode.split_where(name, char => role(char) is :sign | :apostrophe | :joiner)
  typed.filter(part => letter_count(part) >= 2).map(part => "{part}")
}

fn letter_count(word: Str) -> Int {
  unicode.nfc(word)
    .char_list()
    .count(char => role(char) is :letter | :lone and not unicode.is_digit(char))
}

// A word that the phrase itself spells isn't kept, or the byline MaryJane would let "MaryJane Wu"
// get past.
fn Detail.new(phrase: Str, byline: Str, id: Int) -> Detail {
  letters = spelling_of(phrase)
  own_words = words.of(Tokens.of(byline)).filter(word => not spells(letters, word.replace("'", "")))
  Detail { id, own_words }
}

// Whether the word is among the letters, with no vowel sign added to its last.
fn spells(letters: Str, word: Str) -> Bool {
  letters.split_text(word)[1..].any(after => not begins_with(after, is_vowel_sign))
}

fn begins_with(text: Str, is_wanted: fn(Char) -> Bool) -> Bool {
  text.decode_char(0) is some((first, _)) and is_wanted(first)
}

// Whether the match from `start` to `end` is clear of its owner's own words.
fn Detail.is_meant(self, text: Tokens, start: Int, end: Int) -> Bool {
  longest = @own_words.max_by(word => word.size) else return true
  for at in start..end {
    if words.around(text, at, longest.size) is some(word) and @own_words.has(word) { return false }
  }

  true
}

// Whether `text` has the phrase word for word. Unlike `find`, this doesn't run words together, or
// look inside them.
pub fn has_words(text: Str, phrase: Str) -> Bool {
  (found, wanted) = (words.of(Tokens.of(text)), words.of(Tokens.of(phrase)))
  for start in 0..found.size {
    if found[start..].first_items(wanted.size) == wanted { return true }
  }

  false
}

// A part is also there if it's run together, as "O'Neill" is in "ONeill".
fn has_part(byline: Str, part: Str) -> Bool {
  (tokens, wanted) = (Tokens.of(byline), spelling_of(part))
  var is_found = has_words(byline, part)
  tokens.each_unbroken_range(wanted.size, (start, end) => {
    is_whole = words.is_boundary(tokens, start) and words.is_boundary(tokens, end)
    if is_whole and words.spelling(tokens, start, end) == wanted { is_found = true }
  })

  is_found
}

fn spelling_of(phrase: Str) -> Text {
  tokens = Tokens.of(phrase)
  words.spelling(tokens, 0, tokens.count())
}

// Whether `text` has the phrase, or any token of it but an initial, even inside a longer word.
pub fn has_any_of(text: Str, phrase: Str) -> Bool {
  (letters, tokens) = (Tokens.of(text).all_letters, Tokens.of(phrase))
  wanted = List.filled_by(tokens.count(), at => "{tokens.letters_at(at)}") + [tokens.all_letters]
  wanted.any(each => each.size > 1 and letters.contains(each))
}
