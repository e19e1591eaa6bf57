// Breaks fixed-width text into lines. A wide character, such as most emoji, takes two columns.
//
// A "space" here is any that Unicode calls white space, and a "plain" one is ASCII's.
part proofs/wrap

import unicode
import ./sections

// A line has to hold the widest character.
pub type Columns = Int where it >= 2

const hanging_indent = 2

const no_break_space = "\u{a0}"
const figure_space = "\u{2007}"
const narrow_no_break_space = "\u{202f}"

// Wraps running text. Any run of plain spaces or line breaks in it counts as one space.
pub fn prose(text: Str, columns: Columns) -> List<Text> {
  claim all_letters(result) == letters(text)

  proof words_have_all_letters(text)
  proof joining_keeps_letters(text.word_list(), " ")
  break_lines(text.words().list().join(" "), columns, 0, 0)
}

// Keeps a line of verse as it was typed. One that's too wide continues on indented lines.
pub fn verse(line: Str, columns: Columns) -> List<Text> {
  require columns >= 6
  claim all_letters(result) == letters(line)
  claim if unicode.display_width(without_end_spaces(line)) <= columns {
    result.size == 1 and result[0] == without_end_spaces(line)
  }

  typed = without_end_spaces(line)
  if unicode.display_width(typed) <= columns { return [typed] }

  // Only plain spaces set the indent of every line. Any others are text, for the first line alone.
  text = without_plain_indent(typed)
  indent = min(typed.size - text.size, columns / 3)
  break_lines(text, columns, indent, indent + hanging_indent)
}

fn without_plain_indent(line: Str) -> Str {
  claim letters(result) == letters(line)

  proof trimming_keeps_letters(line)
  line.trim_start()
}

fn without_start_spaces(text: Str) -> Str {
  claim letters(result) == letters(text)

  unicode.split_prefix_where(text, char => char.is_space()).1
}

// Drops the spaces after the last thing that can be seen. Other invisible characters there are
// kept, since one may be part of an emoji.
pub fn without_end_spaces(line: Str) -> Text {
  claim letters(result) == letters(line)
  claim every at in 0..line.size {
    if is_visible_at(line, at) { at < result.size and result.bytes[..at] == line.bytes[..at] }
  }

  end = visible_end(line)
  (seen, unseen) = (line[..end], line[end..])
  proof utf8_chars_cut(line, end)
  var kept = "{seen}"
  for char in unseen.chars {
    invariant letters(kept) + letters(_rest) == letters(line)

    proof utf8_push(kept, Int(char))
    if not char.is_space() { kept.push_char(char) }
  }

  kept
}

fn visible_end(line: Str) -> Int {
  claim 0 <= result <= line.size
  claim every at in result..line.size { not is_visible_at(line, at) }

  var rest = line
  loop {
    invariant rest.size <= line.size and rest.bytes == line.bytes[..rest.size]
    invariant every at in rest.size..line.size { not is_visible_at(line, at) }

    end = rest.size
    last = rest.next_back() else return 0
    if not sections.is_invisible(last) { return end }
  }
}

// Replaces each tab with spaces up to the next multiple of four columns.
pub fn expand_tabs(line: Str) -> Text {
  claim letters(result) == letters(line)
  claim if not line.has('\t') { result == line }

  proof joining_keeps_letters(line.parts('\t'), "\t")
  var expanded = "", padding = 0
  for part in line.split('\t') {
    invariant letters(expanded) + _rest.remaining().flat_map(each => letters(each)) == letters(line)
    invariant if not line.has('\t') {
      if _rest.remaining().size == 0 {
        expanded == line
      } else {
        expanded == "" and padding == 0 and _rest.remaining() == [line.bytes]
      }
    }

    proof spaces_have_no_letters(" ".repeat(padding))
    expanded.add(" ".repeat(padding))
    expanded.add(part)
    padding = 4 - unicode.display_width(part) % 4
  }

  expanded
}

fn break_lines(text: Str, columns: Int, first_indent: Int, later_indent: Int) -> List<Text> {
  claim all_letters(result) == letters(text)

  var lines = List<Text>(), rest = text
  if is_indent_in_the_way(text, columns - first_indent) { rest = without_start_spaces(text) }
  while not rest.is_empty() {
    invariant all_letters(lines) + letters(rest) == letters(text)

    indent = if lines.is_empty() { first_indent } else { later_indent }
    end = line_end(rest, columns - indent)
    (line, after) = (rest[..end], rest[end..])
    prove rest == line + after
    proof spaces_have_no_letters(" ".repeat(indent))
    lines.push(" ".repeat(indent) + without_end_spaces(line))
    rest = without_start_spaces(after)
  }

  lines
}

// Whether the spaces that the text begins with would have a line to themselves, or would cut a word
// that fits without them.
fn is_indent_in_the_way(text: Str, columns: Int) -> Bool {
  (indent, words) = unicode.split_prefix_where(text, char => char.is_space())
  if indent.is_empty() { return false }
  if words.is_empty() { return true }

  (word, _) = unicode.split_prefix_where(words, char => not char.is_space())
  is_cut_anyway = unicode.display_width(word) > columns
  must_fit = if is_cut_anyway { unicode.first_graphemes(word, 1) } else { word }
  unicode.display_width(text[..indent.size + must_fit.size]) > columns
}

// Returns the size of the first line in bytes, which may include spaces that overhang its end. It
// ends at a no-break space only if it has no other, and inside a word only if that fills the line.
fn line_end(text: Str, columns: Columns) -> Int {
  var end = 0, width = 0, has_word = false, last_space: Int? = none, last_no_break: Int? = none
  for grapheme in unicode.graphemes(text) {
    width += unicode.display_width(grapheme)
    if not without_start_spaces(grapheme).is_empty() {
      if width > columns {
        return last_space else last_no_break else if end > 0 { end } else { first_char_size(text) }
      }

      has_word = true
    } else if has_word {
      if is_no_break(grapheme) { last_no_break = end } else { last_space = end }
    }

    end += grapheme.size
  }

  end
}

fn is_no_break(space: Str) -> Bool {
  space == no_break_space or space == figure_space or space == narrow_no_break_space
}

// A cluster of joined characters can be wider than a line, and then it has to be taken apart.
fn first_char_size(text: Str) -> Int {
  (_, size) = text.decode_char(0) else panic("the text isn't empty")
  size
}

// The text's code points, but for spaces of any kind and line breaks, which wrapping may change.
pub spec fn letters(text: [u8]) -> [Int] { utf8_chars(text).filter(code => not is_spacing(code)) }

pub spec fn all_letters(lines: [Text]) -> [Int] { lines.flat_map(line => letters(line)) }

// A character that can be seen begins at that byte.
spec fn is_visible_at(line: Str, at: Int) -> Bool {
  line.decode_char(at) is some((char, _)) and not sections.is_invisible(char)
}

// This is Unicode's White_Space.
spec fn is_spacing(code: Int) -> Bool {
  code is 0x09..=0x0d | 0x20 | 0x85 | 0xa0 | 0x1680 | 0x2000..=0x200a | 0x2028 | 0x2029 | 0x202f
    | 0x205f | 0x3000
}
