// Cuts text wherever a name could begin or end. So that the search misses less, that's in more
// places than a reader would: "don't" is two tokens, and so is a word with a soft hyphen.
import ./symbols { Symbol }

// A range of tokens is given by its indexes, from `start` up to but not including `end`.
pub type Tokens { list: List<Token>, pub readonly all_letters: Text, all_symbols: List<Symbol> }

// A token's letters and symbols run up to those of the next.
data Token { line: Int, gap: Gap, letters_start: Int, symbols_start: Int }

// What's between a token and the one before. There's nothing in Chinese, say, or at a soft hyphen.
pub type Gap = nothing | apostrophe | sign

const contraction_endings: List<Text> = ["t", "s", "d", "m", "ll", "re", "ve"]

pub fn Tokens.of(text: Str) -> Tokens {
  all_symbols = symbols.of(text)
  var list = List<Token>(), all_letters = "", is_in_token = false, gap: Gap = :sign, line = 1
  for at, symbol in all_symbols {
    match symbol {
      :letter(char) | :lone(char) => {
        if not is_in_token or symbol is :lone(_) {
          list.push(Token { line, gap, letters_start: all_letters.size, symbols_start: at })
        }

        all_letters.push_char(char)
        gap = :nothing
      }
      :vowel_sign(_) => continue
      // One that doesn't follow a letter is a quotation mark.
      :apostrophe => gap = if is_in_token { :apostrophe } else { :sign }
      :joiner | :edge => if gap == :apostrophe { gap = :sign }
      :sign => gap = :sign
      :line_break => (gap, line) = (:sign, line + 1)
    }

    is_in_token = symbol is :letter(_)
  }

  Tokens { list, all_letters, all_symbols }
}

pub fn Tokens.count(self) -> Int { @list.size }

// Returns the letters and digits of a range of tokens, run together.
pub fn Tokens.letters(self, start: Int, end: Int) -> Str {
  @all_letters[@letters_start(start)..@letters_start(end)]
}

pub fn Tokens.letters_at(self, at: Int) -> Str { @letters(at, at + 1) }

fn Tokens.letters_start(self, at: Int) -> Int {
  if at == @count() { @all_letters.size } else { @list[at].letters_start }
}

// Returns the token's own symbols, and those between it and the next.
pub fn Tokens.symbols_at(self, at: Int) -> [Symbol] {
  end = @list.get(at + 1)?.symbols_start else @all_symbols.size
  @all_symbols[@list[at].symbols_start..end]
}

// Lines are counted from 1.
pub fn Tokens.line_at(self, at: Int) -> Int { @list[at].line }

pub fn Tokens.ends_contraction(self, at: Int) -> Bool {
  @list[at].gap == :apostrophe and @could_end_contraction(at)
}

pub fn Tokens.could_end_contraction(self, at: Int) -> Bool {
  contraction_endings.has(@letters_at(at))
}

// Visits each range of tokens that has no sign in it and no ending of a contraction, if its letters
// take at most `longest` bytes.
pub fn Tokens.each_unbroken_range(self, longest: Int, visit: fn(Int, Int)) {
  for start in 0..@count() {
    for last in start..@count() {
      if @ends_contraction(last) or (last > start and @list[last].gap == :sign) { break }
      if @letters(start, last + 1).size > longest { break }
      visit(start, last + 1)
    }
  }
}

test "text is cut wherever a name could begin or end" {
  tokens = Tokens.of("Don't, Zo\u{ad}ë™\n花子")
  expect List.filled_by(tokens.count(), at => "{tokens.line_at(at)}:{tokens.letters_at(at)}")
    == ["1:don", "1:t", "1:zo", "1:e", "1:tm", "2:花", "2:子"]
}
