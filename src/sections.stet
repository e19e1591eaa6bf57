// Reads the syntax of the editor's list: `[headings]`, each followed by `key: value` lines.
import unicode

pub const list_name = "zine.txt"

const empty_braille_cell = '\u{2800}'

// Something that the editor has to mend. The line is a line of the list. An id or a key that
// they typed may be private, so the message has "..." in its place, and it's kept in `withheld`.
pub data Problem { line: Int?, message: Text, withheld: Text? = none }

pub data Field { key: Text, value: Text, line: Int }

// The fields before the first heading form a section whose heading is empty.
pub data Section { heading: List<Text>, line: Int?, fields: List<Field> = [] }

pub fn parse(source: Str) -> List<Section> {
  claim if succeeds { result.size >= 1 }

  var sections: List<Section> = [Section { heading: [], line: none }]
  for index, raw in source.lines() {
    line = index + 1
    text = unicode.trim(raw)
    if text.is_empty() or text.starts_with("#") { continue }
    if unprintable(text) is some(message) { fail Problem { line, message } }

    if text.strip_prefix("[")?.strip_suffix("]") is some(inside) and not inside.is_blank() {
      sections.push(Section { heading: inside.words().map(word => unicode.lower(word)), line })
    } else {
      sections[sections.size - 1].fields.push(parse_field(text, line))
    }
  }

  sections
}

fn parse_field(text: Str, line: Int) -> Field {
  (before, some(after)) = text.cut(':')
    else fail Problem { line, message: "expected a [heading] or a line such as 'title: Crumbs'" }
  key = unicode.lower(unicode.trim(before))
  value = unicode.trim(after).replace("\t", " ")
  if value.is_empty() {
    fail Problem { line, message: "'...' is empty", withheld: key }
  }

  Field { key, value, line }
}

// Describes the first character in a line of text that can't go on a page.
pub fn unprintable(text: Str) -> Text? {
  for char in text.chars {
    if char != '\t' and (char.is_unsafe_to_print() or char is '\u{fffe}' | '\u{ffff}') {
      return "the control character U+{Int(char).hex(4).upper_ascii()} can't be printed"
    }
  }

  none
}

// Whether there's nothing to see. Web pages and phone apps put invisible characters on empty lines.
pub fn looks_blank(text: Str) -> Bool { text.char_list().all(char => is_invisible(char)) }

pub fn is_invisible(char: Char) -> Bool {
  char.is_space() or unicode.is_default_ignorable(char) or char == empty_braille_cell
}

pub fn Field.problem(self, message: Str) -> Problem { Problem { line: @line, message } }

pub fn Section.problem(self, message: Str) -> Problem { Problem { line: @line, message } }

// Refuses any other key, so that a misspelled one isn't passed over.
pub fn Section.allow_only(self, keys: [Str]) {
  for field in @fields {
    if not keys.has(field.key) {
      message = "'...' doesn't belong here; expected one of: {keys.join(", ")}"
      fail Problem { line: field.line, message, withheld: field.key }
    }
  }
}

pub fn Section.all(self, key: Str) -> List<Field> { @fields.filter(field => field.key == key) }

pub fn Section.optional(self, key: Str) -> Field? {
  claim if succeeds { result?.value == @value_of(key) }
  claim if succeeds and result is some(field) { field.key == key and @fields.has(field) }

  found = @all(key)
  if found.get(1) is some(second) { fail second.problem("'{key}' is given twice") }
  found.first()
}

pub fn Section.required(self, key: Str) -> Field {
  @optional(key) else fail @problem("'{key}' is missing")
}

pub spec fn Section.value_of(self, key: Str) -> Text? {
  @fields.first_where(field => field.key == key)?.value
}
