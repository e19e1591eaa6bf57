// Decides what a contributor's byline makes public, and so what's left of their details to guard.
import unicode
import ./contacts
import ./symbols { role }
import ./tokens { Tokens }
import ./words

pub type Secret = whole(Phrase) | number_ending(Text) | name_part(Phrase)

// `own_words` are in its owner's byline, and are never taken for it, as "don't" isn't for Don.
pub data Phrase { text: Text, own_words: List<Text> = [] }

pub fn in_name(name: Str, byline: Tokens) -> List<Secret> {
  if is_public(name, byline) { return [] }
  var secrets: List<Secret> = [:whole(Phrase.new(name, byline))]
  for part in Set.of(parts_of(name)) {
    if not is_public_part(part, byline) { secrets.push(:name_part(Phrase.new(part, byline))) }
  }

  secrets
}

pub fn in_contact(contact: Str, byline: Tokens) -> List<Secret> {
  if is_public(contact, byline) { return [] }
  var secrets: List<Secret> = [:whole(Phrase.new(contact, byline))]
  for ending in contacts.number_endings(contact) { secrets.push(:number_ending(ending)) }
  for address in contacts.email_addresses(contact) {
    if not is_public(address, byline) { secrets.push(:whole(Phrase.new(address, byline))) }
  }

  secrets
}

// The byline has to have it word for word. Initials that spell it don't count, and nor does a
// longer word.
fn is_public(detail: Str, byline: Tokens) -> Bool {
  (found, wanted) = (words.of(byline), words.of(Tokens.of(detail)))
  for start in 0..found.size {
    if found[start..].first_items(wanted.size) == wanted { return true }
  }

  false
}

// A part is also public if the byline runs it together, as "ONeill" does O'Neill.
fn is_public_part(part: Str, byline: Tokens) -> Bool {
  wanted = spelling(part)
  var is_found = is_public(part, byline)
  byline.each_unbroken_range(wanted.size, (start, end) => {
    is_whole = words.is_boundary(byline, start) and words.is_boundary(byline, end)
    if is_whole and words.spelling(byline, start, end) == wanted { is_found = true }
  })

  is_found
}

// Returns the words of two letters or more. Both "O'Neill" and "Neill" are parts of "O'Neill".
fn parts_of(name: Str) -> List<Text> {
  typed = unicode.split_where(name, char => role(char) == :sign)
    + unicode.split_where(name, char => role(char) is :sign | :apostrophe | :joiner)
  typed.filter(part => letter_count(part) >= 2).map(part => "{part}")
}

fn letter_count(word: Str) -> Int {
  unicode.nfc(word)
    .char_list()
    .count(char => role(char) is :letter | :lone and not unicode.is_digit(char))
}

// A word that the phrase itself spells isn't kept, or the byline MaryJane would let "MaryJane Wu"
// get past.
fn Phrase.new(text: Str, byline: Tokens) -> Phrase {
  letters = spelling(text)
  own_words = words.of(byline).filter(word => not spells(letters, word.replace("'", "")))
  Phrase { text, own_words }
}

// Whether the word is among the letters, with no vowel sign added to its last.
fn spells(letters: Str, word: Str) -> Bool {
  letters.split_text(word)[1..].any(after => not begins_with_vowel_sign(after))
}

fn begins_with_vowel_sign(text: Str) -> Bool {
  text.decode_char(0) is some((first, _)) and symbols.is_vowel_sign(first)
}

fn spelling(text: Str) -> Text {
  tokens = Tokens.of(text)
  words.spelling(tokens, 0, tokens.count())
}
