// Looks for names and contact details in text, however they're capitalised, accented or spaced.
import text_search
import unicode

// Each phrase is kept as its words run together, so "O'Neill" matches "ONeill" and "O Neill".
pub type Phrases {
  ids: Map<Text, Int> = Map(),
  with_initial: Set<Text> = Set(),
  longest: Int = 0,
  number_endings: Map<Text, Int> = Map(),
}

// `line` is the line of the text on which the phrase begins, from 1.
pub data Match { id: Int, line: Int }

data Word { text: Text = "", line: Int, follows_apostrophe: Bool = false }

// "I can't. I'm sorry" doesn't have the name Tim in it. Only a phrase that begins with one of these
// as a word, as "T. Smith" does, can be found starting at one.
const contraction_endings: List<Text> = ["t", "s", "d", "m", "ll", "re", "ve"]

// A phone number's last nine digits are the same with a country code as without.
const ending_digits = 9

pub fn Phrases.new() -> Phrases { Phrases {} }

pub fn Phrases.add(edit self, phrase: Str, id: Int) {
  parts = spellings(phrase)
  key = parts.join("")
  if parts.first() is some(first) and contraction_endings.has(first) { @with_initial.add(key) }
  @longest = max(@longest, key.size)
  @ids[key] = id
}

// Adds the last digits of each long number in `contact`.
pub fn Phrases.add_numbers(edit self, contact: Str, id: Int) {
  for number in long_numbers(words(contact)) {
    @number_endings[number.digits.last_bytes(ending_digits)] = id
  }
}

// Returns whichever begins first in `text`: a phrase as whole words, or a number's ending.
pub fn Phrases.find(self, text: Str) -> Match? {
  found = words(text)
  hits = [@first_phrase(found), @first_number(found)].filter_map(hit => hit)
  first = try hits.min_by(hit => hit.start)
  Match { id: first.id, line: found[first.start].line }
}

// `start` is the index of the word in which it begins.
data Hit { id: Int, start: Int }

fn Phrases.first_phrase(self, found: [Word]) -> Hit? {
  for start, first in found {
    is_ending = first.follows_apostrophe and contraction_endings.has(first.text)
    var key = ""
    for word in found[start..] {
      if key.size + word.text.size > @longest { break }
      key.add(word.text)
      if @ids.get(key) is some(id) and (not is_ending or @with_initial.has(key)) {
        return Hit { id, start }
      }
    }
  }

  none
}

fn Phrases.first_number(self, found: [Word]) -> Hit? {
  for number in long_numbers(found) {
    for at in 0..=number.digits.size - ending_digits {
      if @number_endings.get(number.digits[at..at + ending_digits]) is some(id) {
        return Hit { id, start: number.word_of_digit[at] }
      }
    }
  }

  none
}

// Digits with no letter between them. They're kept as 0 to 9, whatever script they were in.
data Number { digits: Text = "", word_of_digit: List<Int> = [] }

fn long_numbers(found: [Word]) -> List<Number> {
  var numbers = List<Number>(), follows_digit = false
  for at, word in found {
    for char in word.text.chars {
      digit = unicode.digit_value(char)
      if digit is some(value) {
        if not follows_digit { numbers.push(Number {}) }
        edit number = numbers[numbers.size - 1]
        number.digits.add_int(value)
        number.word_of_digit.push(at)
      }

      follows_digit = digit is not none
    }
  }

  numbers.retain(number => number.digits.size >= ending_digits)
  numbers
}

// Whether `text` has the phrase word for word. Unlike `find`, this doesn't run words together.
pub fn has_words(text: Str, phrase: Str) -> Bool {
  (found, wanted) = (spellings(text), spellings(phrase))
  for start in 0..found.size {
    if found[start..].first_items(wanted.size) == wanted { return true }
  }

  false
}

fn spellings(text: Str) -> List<Text> { words(text).map(word => word.text) }

// Returns the runs of letters and digits, in lower case and without accents. In a script that has
// no spaces, each character is a word.
fn words(text: Str) -> List<Word> {
  var found = List<Word>(), last: Role = :sign, line = 1
  for char in fold(set_signs_apart(text)).chars {
    if char == '\n' { line += 1 }
    match role(char) {
      :letter => {
        if last != :letter {
          found.push(Word { line, follows_apostrophe: last == :apostrophe })
        }

        found[found.size - 1].text.push_char(char)
        last = :letter
      }
      :word => {
        found.push(Word { text: "{char}", line })
        last = :word
      }
      :accent => {}
      // One that doesn't follow a letter is a quotation mark.
      :apostrophe => last = if last == :letter { :apostrophe } else { :sign }
      :sign => last = :sign
    }
  }

  found
}

// Folding turns some signs, such as ¹ and ™, into digits and letters. Those mustn't join the word
// before, but they're kept, since a name can be written in them.
fn set_signs_apart(text: Str) -> Text {
  var spaced = ""
  for char in text.chars {
    match role(char) {
      :sign => spaced.add(" {char} ")
      :apostrophe => spaced.add("'")  // Folding would turn ´ into a space.
      :letter | :word | :accent => spaced.push_char(char)
    }
  }

  spaced
}

// Unicode's normal forms don't take apart such letters as ł and ø, but `text_search` does.
fn fold(text: Str) -> Text {
  text_search.fold(unicode.fold_full(unicode.nfkd(text))).replace("þ", "th")
}

type Role = letter | word | accent | apostrophe | sign

fn role(char: Char) -> Role {
  if char is '\'' | '’' | 'ʼ' | '´' { return :apostrophe }
  if unicode.is_default_ignorable(char) { return :sign }
  is_unspaced =
    unicode.char_width(char) == 2 or unicode.script(char) is :thai | :lao | :khmer | :myanmar
  match unicode.category(char) {
    :uppercase_letter | :lowercase_letter | :titlecase_letter | :other_letter
      | :decimal_number => if is_unspaced { :word } else { :letter }
    :nonspacing_mark | :enclosing_mark => if is_unspaced { :word } else { :accent }
    // A vowel sign, as in Hindi. A name may end at one, since Bengali and others join endings on.
    :spacing_mark => :word
    // A narrow one is punctuation, as ʻ is, or is raised, as ᵃ is.
    :modifier_letter => if is_unspaced { :word } else { :sign }
    else => :sign
  }
}
