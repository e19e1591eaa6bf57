// Looks for secrets in text, however they're capitalised, accented or spaced.
import ./contacts { ending_digits }
import ./secrets { Phrase, Secret }
import ./tokens { Tokens }
import ./words

pub type Search {
  wholes: Index = Index {},
  name_parts: Index = Index {},
  number_endings: Map<Text, Int> = Map(),  // each with its detail's line
}

// `detail_line` is where the list has the `name` or the `contact`, and `line` is the line of the
// searched text on which the match begins.
pub data Match { detail_line: Int, line: Int }

// A phrase's key is its letters run together, so "O'Neill" matches "ONeill" too.
data Index { entries: Map<Text, List<Entry>> = Map(), longest_key: Int = 0 }
data Entry { detail_line: Int, own_words: List<Text>, may_start_in_contraction: Bool }

// `start` is the token in which it begins.
data Hit { detail_line: Int, start: Int }

pub fn Search.new() -> Search { Search {} }

pub fn Search.add(edit self, secret: Secret, detail_line: Int) {
  match secret {
    :whole(phrase) => @wholes.add(phrase, detail_line)
    :name_part(phrase) => @name_parts.add(phrase, detail_line)
    :number_ending(digits) => @number_endings[digits] = detail_line
  }
}

fn Index.add(edit self, phrase: Phrase, detail_line: Int) {
  tokens = Tokens.of(phrase.text)

  // "I can't. I'm sorry" doesn't have Tim in it, but "photo d'T. Smith" does have T. Smith.
  may_start_in_contraction = tokens.count() > 0 and tokens.could_end_contraction(0)
  entry = Entry { detail_line, own_words: phrase.own_words, may_start_in_contraction }
  @entries.get_or_insert(tokens.all_letters, []).push(entry)
  @longest_key = max(@longest_key, tokens.all_letters.size)
}

// Returns whichever begins first: a whole detail, or a number's ending.
pub fn Search.first_detail(self, text: Tokens) -> Match? {
  hits = [@first_whole(text), @first_number(text)].filter_map(hit => hit)
  first = try hits.min_by(hit => hit.start)
  Match { detail_line: first.detail_line, line: text.line_at(first.start) }
}

fn Search.first_whole(self, text: Tokens) -> Hit? {
  for start in 0..text.count() {
    for end in start + 1..=text.count() {
      key = text.letters(start, end)
      if key.size > @wholes.longest_key { break }
      entries = @wholes.entries.get(key) else continue
      if text.ends_contraction(start) and not entries.any(each => each.may_start_in_contraction) {
        continue
      }

      if entries.last_where(each => each.is_meant(text, start, end)) is some(entry) {
        return Hit { detail_line: entry.detail_line, start }
      }
    }
  }

  none
}

fn Search.first_number(self, text: Tokens) -> Hit? {
  for number in contacts.long_numbers(text) {
    for at in 0..=number.digits.size - ending_digits {
      if @number_endings.get(number.digits[at..at + ending_digits]) is some(detail_line) {
        return Hit { detail_line, start: number.token_of_digit[at] }
      }
    }
  }

  none
}

// Returns a match for each name that has a part, each time that the part is found.
pub fn Search.all_name_parts(self, text: Tokens) -> List<Match> {
  var matches = List<Match>()
  text.each_unbroken_range(@name_parts.longest_key, (start, end) => {
    entries = @name_parts.entries.get(text.letters(start, end)) else return
    for entry in entries {
      if entry.is_meant(text, start, end) {
        matches.push(Match { detail_line: entry.detail_line, line: text.line_at(start) })
      }
    }
  })

  matches
}

// Whether a range of tokens that matches is clear of its owner's own words.
fn Entry.is_meant(self, text: Tokens, start: Int, end: Int) -> Bool {
  longest = @own_words.max_by(word => word.size) else return true
  for at in start..end {
    if words.around(text, at, longest.size) is some(word) and @own_words.has(word) { return false }
  }

  true
}

// A looser search, for messages: whether `text` has the phrase, or any token of it but an initial,
// even inside a longer word.
pub fn has_any_of(text: Str, phrase: Str) -> Bool {
  (letters, tokens) = (Tokens.of(text).all_letters, Tokens.of(phrase))
  wanted = List.filled_by(tokens.count(), at => "{tokens.letters_at(at)}") + [tokens.all_letters]
  wanted.any(each => each.size > 1 and letters.contains(each))
}
