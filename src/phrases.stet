// Looks for names and contact details in text, however they're capitalised, accented or spaced.
import text_search
import unicode

// Each phrase is kept as its words run together, so "O'Neill" matches "ONeill" and "O Neill".
pub type Phrases {
  ids: Map<Text, Int> = Map(),
  with_initial: Set<Text> = Set(),
  longest: Int = 0,
  number_endings: Map<Text, Int> = Map(),
}

// `line` is the line of the text on which the phrase begins, from 1.
pub data Match { id: Int, line: Int }

// Words such as "Samira" and "Okafor", each with the ids of the names that have it.
pub type NameParts { ids: Map<Text, Set<Int>> = Map(), longest: Int = 0 }

pub type Word { text: Text = "", line: Int, gap: Gap }

// What's between a word and the one before. There's nothing in Chinese, say, or at a soft hyphen.
type Gap = nothing | apostrophe | sign

// "I can't. I'm sorry" doesn't have the name Tim in it. Only a phrase that begins with one of these
// as a word, as "T. Smith" does, can be found starting at one.
const contraction_endings: List<Text> = ["t", "s", "d", "m", "ll", "re", "ve"]

// A phone number's last nine digits are the same with a country code as without.
const ending_digits = 9

pub fn Phrases.new() -> Phrases { Phrases {} }

pub fn Phrases.add(edit self, phrase: Str, id: Int) {
  parts = spellings(phrase)
  key = parts.join("")
  if parts.first() is some(first) and contraction_endings.has(first) { @with_initial.add(key) }
  @longest = max(@longest, key.size)
  @ids[key] = id
}

// Adds the last digits of each long number in `contact`.
pub fn Phrases.add_numbers(edit self, contact: Str, id: Int) {
  for number in long_numbers(words(contact)) {
    @number_endings[number.digits.last_bytes(ending_digits)] = id
  }
}

// Returns whichever begins first: a phrase as whole words, or a number's ending.
pub fn Phrases.find(self, found: [Word]) -> Match? {
  hits = [@first_phrase(found), @first_number(found)].filter_map(hit => hit)
  first = try hits.min_by(hit => hit.start)
  Match { id: first.id, line: found[first.start].line }
}

// `start` is the index of the word in which it begins.
data Hit { id: Int, start: Int }

fn Phrases.first_phrase(self, found: [Word]) -> Hit? {
  for start, first in found {
    var key = ""
    for word in found[start..] {
      if key.size + word.text.size > @longest { break }
      key.add(word.text)
      if @ids.get(key) is some(id) and (not first.ends_contraction() or @with_initial.has(key)) {
        return Hit { id, start }
      }
    }
  }

  none
}

fn Phrases.first_number(self, found: [Word]) -> Hit? {
  for number in long_numbers(found) {
    for at in 0..=number.digits.size - ending_digits {
      if @number_endings.get(number.digits[at..at + ending_digits]) is some(id) {
        return Hit { id, start: number.word_of_digit[at] }
      }
    }
  }

  none
}

// Digits with no letter between them. They're kept as 0 to 9, whatever script they were in.
data Number { digits: Text = "", word_of_digit: List<Int> = [] }

fn long_numbers(found: [Word]) -> List<Number> {
  var numbers = List<Number>(), follows_digit = false
  for at, word in found {
    for char in word.text.chars {
      digit = unicode.digit_value(char)
      if digit is some(value) {
        if not follows_digit { numbers.push(Number {}) }
        edit number = numbers[numbers.size - 1]
        number.digits.add_int(value)
        number.word_of_digit.push(at)
      }

      follows_digit = digit is not none
    }
  }

  numbers.retain(number => number.digits.size >= ending_digits)
  numbers
}

pub fn NameParts.new() -> NameParts { NameParts {} }

// Adds the name's parts, but for those that its owner's byline has.
pub fn NameParts.add(edit self, name: Str, byline: Str, id: Int) {
  keys = parts_of(name)
  for key in keys { @longest = max(@longest, key.size) }

  var public = Set.of(parts_of(byline))
  each_spelling(words(byline), @longest, (key, _) => public.add(key))
  for key in keys {
    if not public.has(key) { @ids.get_or_insert(key, Set()).add(id) }
  }
}

// Returns a match for each name that has a part, each time that the part is found.
pub fn NameParts.find_all(self, found: [Word]) -> List<Match> {
  var matches = List<Match>()
  each_spelling(found, @longest, (key, line) => {
    if @ids.get(key) is some(ids) {
      for id in ids { matches.push(Match { id, line }) }
    }
  })

  matches
}

// Visits each word, and each run of words that a reader would take for one, up to a size.
fn each_spelling(found: [Word], longest: Int, visit: fn(Str, Int)) {
  for start, first in found {
    if first.ends_contraction() { continue }
    var key = ""
    for at, word in found[start..] {
      if at > 0 and (word.gap == :sign or word.ends_contraction()) { break }
      if key.size + word.text.size > longest { break }
      key.add(word.text)
      visit(key, first.line)
    }
  }
}

// Returns the words of two letters or more. Both "ONeill" and "Neill" are parts of "O'Neill".
fn parts_of(name: Str) -> List<Text> {
  typed = unicode.split_where(name, char => role(char) == :sign)
    + unicode.split_where(name, char => role(char) is :sign | :apostrophe | :joiner)
  typed.filter(part => letter_count(part) >= 2).map(part => spellings(part).join(""))
}

fn letter_count(word: Str) -> Int {
  unicode.nfc(word)
    .char_list()
    .count(char => role(char) is :letter | :word and not unicode.is_digit(char))
}

fn Word.ends_contraction(self) -> Bool { @gap == :apostrophe and contraction_endings.has(@text) }

// Whether `text` has the phrase word for word. Unlike `find`, this doesn't run words together.
pub fn has_words(text: Str, phrase: Str) -> Bool {
  (found, wanted) = (spellings(text), spellings(phrase))
  for start in 0..found.size {
    if found[start..].first_items(wanted.size) == wanted { return true }
  }

  false
}

// Whether `text` has the phrase, or any word of it but an initial, even inside a longer word.
pub fn has_any_of(text: Str, phrase: Str) -> Bool {
  (letters, wanted) = (spellings(text).join(""), spellings(phrase))
  (wanted + [wanted.join("")]).any(word => word.size > 1 and letters.contains(word))
}

fn spellings(text: Str) -> List<Text> { words(text).map(word => word.text) }

// Returns the runs of letters and digits, in lower case and without accents. In a script that has
// no spaces, each character is a word.
pub fn words(text: Str) -> List<Word> {
  var found = List<Word>(), is_in_word = false, gap: Gap = :sign, line = 1
  for char in fold(set_signs_apart(text)).chars {
    if char == '\n' { line += 1 }
    match role(char) {
      :letter => {
        if not is_in_word { found.push(Word { line, gap }) }
        found[found.size - 1].text.push_char(char)
        (is_in_word, gap) = (true, :nothing)
      }
      :word => {
        found.push(Word { text: "{char}", line, gap })
        (is_in_word, gap) = (false, :nothing)
      }
      :accent => {}
      // One that doesn't follow a letter is a quotation mark.
      :apostrophe => (is_in_word, gap) = (false, if is_in_word { :apostrophe } else { :sign })
      :joiner => (is_in_word, gap) = (false, if gap == :nothing { :nothing } else { :sign })
      :sign => (is_in_word, gap) = (false, :sign)
    }
  }

  found
}

// Folding turns some signs, such as ¹ and ™, into digits and letters. Those mustn't join the word
// before, but they're kept, since a name can be written in them. Zero-width spaces leave no gap.
fn set_signs_apart(text: Str) -> Text {
  var spaced = ""
  for char in text.chars {
    match role(char) {
      :sign | :joiner if not char.is_space() => spaced.add("\u{200b}{char}\u{200b}")
      :apostrophe => spaced.add("'")  // Folding would turn ´ into a space.
      else => spaced.push_char(char)
    }
  }

  spaced
}

// Unicode's normal forms don't take apart such letters as ł and ø, but `text_search` does.
fn fold(text: Str) -> Text {
  text_search.fold(unicode.fold_full(unicode.nfkd(text))).replace("þ", "th")
}

// A joiner ends a word, as a sign does, but leaves no gap.
type Role = letter | word | accent | apostrophe | joiner | sign

fn role(char: Char) -> Role {
  if char is '\'' | '’' | 'ʼ' | '´' { return :apostrophe }
  if unicode.is_default_ignorable(char) { return :joiner }
  is_unspaced =
    unicode.char_width(char) == 2 or unicode.script(char) is :thai | :lao | :khmer | :myanmar
  match unicode.category(char) {
    :uppercase_letter | :lowercase_letter | :titlecase_letter | :other_letter
      | :decimal_number => if is_unspaced { :word } else { :letter }
    :nonspacing_mark | :enclosing_mark => if is_unspaced { :word } else { :accent }
    // A vowel sign, as in Hindi. A name may end at one, since Bengali and others join endings on.
    :spacing_mark => :word
    // A narrow one is punctuation, as ʻ is, or is raised, as ᵃ is.
    :modifier_letter => if is_unspaced { :word } else { :joiner }
    else => :sign
  }
}
