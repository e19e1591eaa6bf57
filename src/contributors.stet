// The club's contributors. This module gives out each one's chosen byline, and nothing else.
// Their private details are kept only to check that the zine doesn't print them.
import unicode
import ./privacy/search { Match, Search }
import ./privacy/secrets
import ./privacy/tokens { Tokens }
import ./sections { Field, Problem, Section }

// Only this module can make one, so a piece can't be credited with any other text.
pub type Byline { pub readonly text: Text, line: Int }

pub type Roster { bylines: Map<Text, Byline> = Map(), private: Search = Search.new() }

// A text's first private detail, or if it has none, all the parts of private names that it has.
pub type Found = detail(Match) | name_parts(List<Match>)

pub fn Roster.new() -> Roster {
  claim every id: Text { result.byline_of(id) is none }

  Roster {}
}

// Adds the contributor that a `[contributor ID]` section describes.
pub fn Roster.add(edit self, id: Str, section: Section) {
  // The byline is the one that was written as such. There's no falling back on a name.
  claim if succeeds {
    @byline_of(id) is some(byline) and section.value_of("byline") == byline
  }

  claim every other: Text {
    if fails or other != id { @byline_of(other) == (old self).byline_of(other) }
  }

  // Nobody's byline is replaced by another's.
  claim if (old self).byline_of(id) is not none { fails }

  section.allow_only(["byline", "name", "contact"])
  if section.fields.first_where(field => has_note(field.value)) is some(field) {
    fail field.problem("a comment needs its own line")
  }

  if id.has(',') {
    fail section.problem("a contributor's id can't have a comma in it")
  }

  if @bylines.has(id) {
    fail Problem {
      line: section.line,
      message: "there's already a contributor '...'",
      withheld: id,
    }
  }

  chosen = section.optional("byline") else fail section.problem(
    "'byline' is missing; ask what they'd like, or write 'byline: Anonymous'"
  )
  @bylines[id] = Byline { text: chosen.value, line: chosen.line }

  signature = Tokens.of(chosen.value)
  for name in section.all("name") {
    for secret in secrets.in_name(name.value, signature) { @private.add(secret, name.line) }
  }

  for contact in section.all("contact") {
    for secret in secrets.in_contact(contact.value, signature) {
      @private.add(secret, contact.line)
    }
  }
}

// A note would be printed with a byline, or would stop a name from being found. "Fan #1" has none.
fn has_note(value: Str) -> Bool {
  chars = value.char_list()
  for at, char in chars {
    if char != '#' { continue }
    next = chars.get(at + 1)
    is_note = if at == 0 {
      next?.is_space() == true
    } else {
      chars[at - 1].is_space() and next.map(each => unicode.is_digit(each)) != true
    }

    if is_note { return true }
  }

  false
}

pub fn Roster.search(self, text: Str) -> Found {
  tokens = Tokens.of(text)
  if @private.first_detail(tokens) is some(first) { return :detail(first) }
  :name_parts(@private.all_name_parts(tokens))
}

// A byline is never refused. It can only have parts of other people's names, since the words in it
// aren't taken for its owner's. Each match has its byline's line in the list.
pub fn Roster.name_parts_in_bylines(self) -> List<Match> {
  @bylines.values().flat_map(byline => {
    parts = @private.all_name_parts(Tokens.of(byline.text))
    parts.map(part => Match { ..part, line: byline.line })
  })
}

// Puts back what a message withheld, unless it may be private. The list has a mistake, so there's
// no Roster to ask, and any line that begins as a `name` or a `contact` does is taken for one.
pub fn restore_if_public(problem: Problem, source: Str) -> Problem {
  typed = problem.withheld else return problem
  for line in source.lines() {
    text = unicode.lower(unicode.trim(line))
    detail = text.strip_prefix("name") else text.strip_prefix("contact") else continue
    if search.has_any_of(typed, detail) { return problem }
  }

  Problem { line: problem.line, message: problem.message.replace("...", typed) }
}

// Returns the bylines for a field such as `by: sam, jo`.
pub fn Roster.credit(self, by: Field) -> List<Byline> {
  claim if succeeds {
    result.size == ids(by.value).size
      and every at, id in ids(by.value) { @byline_of(id) == result[at].text }
  }

  ids(by.value).map(id => @bylines.get(id)
    else fail Problem { line: by.line, message: "there's no [contributor ...]", withheld: id })
}

pub fn ids(by: Str) -> List<Text> {
  by.split(',').map(typed => unicode.lower(unicode.trim(typed)))
}

pub spec fn Roster.byline_of(self, id: Str) -> Text? { @bylines.get(id)?.text }
