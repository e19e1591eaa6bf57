// Looks for names and contact details in text, however they're capitalised, accented or spaced.
import unicode

// Each phrase is kept as its words run together, so "O'Neill" matches "ONeill" and "O Neill".
pub type Phrases { ids: Map<Text, Int> = Map(), longest: Int = 0 }

pub fn Phrases.new() -> Phrases { Phrases {} }

pub fn Phrases.add(edit self, phrase: Str, id: Int) {
  key = words(phrase).join("")
  @longest = max(@longest, key.size)
  @ids[key] = id
}

// Returns the id of the first phrase that's in `text` as whole words.
pub fn Phrases.find(self, text: Str) -> Int? {
  found = words(text)
  for start in 0..found.size {
    var key = ""
    for word in found[start..] {
      if key.size + word.size > @longest { break }
      key.add(word)
      if @ids.get(key) is some(id) { return id }
    }
  }

  none
}

// Whether `text` has the phrase word for word. Unlike `find`, this doesn't run words together.
pub fn has_words(text: Str, phrase: Str) -> Bool {
  (found, wanted) = (words(text), words(phrase))
  for start in 0..found.size {
    if found[start..].first_items(wanted.size) == wanted { return true }
  }

  false
}

// Returns the runs of letters and digits, in lower case and without accents. Each wide character is
// a word, since Chinese and Japanese have no spaces.
fn words(text: Str) -> List<Text> {
  var found = List<Text>(), is_in_word = false
  for char in unicode.fold_full(unicode.nfkd(text)).chars {
    width = unicode.char_width(char)
    if unicode.is_letter(char) or unicode.is_digit(char) {
      if not is_in_word or width == 2 { found.push("") }
      found[found.size - 1].push_char(char)
      is_in_word = width < 2
    } else if char.is_space() or width > 0 {
      is_in_word = false
    }
  }

  found
}
