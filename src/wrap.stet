// Breaks fixed-width text into lines. A wide character, such as most emoji, takes two columns.
import unicode

// A line has to hold the widest character.
pub type Columns = Int where it >= 2

const hanging_indent = 2

// Wraps running text. Any run of spaces or line breaks in it counts as one space.
pub fn prose(text: Str, columns: Columns) -> List<Text> {
  break_lines(text.words().list().join(" "), columns, 0, 0)
}

// Keeps a line of verse as it was typed. One that's too wide continues on indented lines.
pub fn verse(line: Str, columns: Columns) -> List<Text> {
  require columns >= 6

  typed = line.trim_end()
  if unicode.display_width(typed) <= columns { return [typed] }

  words = typed.trim_start()
  indent = min(typed.size - words.size, columns / 3)
  break_lines(words, columns, indent, indent + hanging_indent)
}

// Replaces each tab with spaces up to the next multiple of four columns.
pub fn expand_tabs(line: Str) -> Text {
  var expanded = "", padding = 0
  for part in line.split('\t') {
    expanded.add(" ".repeat(padding))
    expanded.add(part)
    padding = 4 - unicode.display_width(part) % 4
  }

  expanded
}

fn break_lines(text: Str, columns: Int, first_indent: Int, later_indent: Int) -> List<Text> {
  var lines = List<Text>(), rest = text
  while not rest.is_empty() {
    indent = if lines.is_empty() { first_indent } else { later_indent }
    end = line_end(rest, columns - indent)
    lines.push(" ".repeat(indent) + rest[..end].trim_end())
    rest = rest[end..].trim_start()
  }

  lines
}

// Returns the size of the first line in bytes. It ends at a space, unless one word fills the line.
fn line_end(text: Str, columns: Columns) -> Int {
  var end = 0, width = 0, last_space: Int? = none
  for grapheme in unicode.graphemes(text) {
    if grapheme == " " { last_space = end }
    width += unicode.display_width(grapheme)
    if width > columns {
      return last_space else if end > 0 { end } else { first_char_size(text) }
    }

    end += grapheme.size
  }

  end
}

// A cluster of joined characters can be wider than a line, and then it has to be taken apart.
fn first_char_size(text: Str) -> Int {
  (_, size) = text.decode_char(0) else panic("the text isn't empty")
  size
}
