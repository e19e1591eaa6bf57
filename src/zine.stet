// What the editor's list describes. A Zine has all that gets printed, and no private details.
import unicode
import ./contributors { Byline, Roster }
import ./folding { Flip }
import ./paper { Points, Sheet }
import ./sections { Field, Problem, Section }

pub data Zine { cover: Cover, printing: Printing, pieces: List<Piece> }
pub data Cover { title: Text, subtitle: Text?, back: Text? }
pub data Printing { sheet: Sheet, flip: Flip, points: Points }

// `line` is where the piece's heading is in the list. Only a filler may have no title.
pub data Piece { line: Int, role: Role, title: Text?, bylines: List<Byline>, body: Body }
pub type Role = ordinary | spread | filler
pub type Body = story(Text) | poem(Text) | picture(caption: Text?)

type Kind = story | poem | picture

const default_points = 10

// `read_text` returns the text that a `file:` field names.
pub fn parse(source: Str, read_text: fn(Field) -> Text fails Problem) -> Zine {
  parsed = sections.parse(source)
  settings = parsed[0]
  settings.allow_only(["title", "subtitle", "back", "sheet", "flip", "type-size"])
  cover = parse_cover(settings)
  printing = parse_printing(settings)

  var roster = Roster.new(), pieces = List<Piece>()
  for section in parsed[1..] {
    if section.heading is ["contributor", id] { roster.add(id, section) }
  }

  for section in parsed[1..] {
    if section.heading is not ["contributor", _] {
      pieces.push(parse_piece(section, roster, read_text))
    }
  }

  if pieces.all(piece => piece.role == :filler) {
    fail settings.problem("there's nothing to print; list a [story], a [poem] or a [picture]")
  }

  check_privacy(cover, pieces, roster)
  Zine { cover, printing, pieces }
}

// This includes fillers that may not be used, since a small edit could bring one in.
fn check_privacy(cover: Cover, pieces: [Piece], roster: Roster) {
  for text in [cover.title, cover.subtitle else "", cover.back else ""] {
    roster.check_printable(text, "the cover", none)
  }

  for piece in pieces {
    roster.check_printable(piece.title else "", "this title", piece.line)
    match piece.body {
      :story(text) | :poem(text) => roster.check_printable(text, "this text", piece.line)
      :picture(caption) => roster.check_printable(caption else "", "this caption", piece.line)
    }
  }
}

fn parse_cover(settings: Section) -> Cover {
  Cover {
    title: settings.required("title").value,
    subtitle: settings.optional("subtitle")?.value,
    back: settings.optional("back")?.value,
  }
}

fn parse_printing(settings: Section) -> Printing {
  sheet_field = settings.required("sheet")
  sheet = Sheet.from_name(sheet_field.value.lower_ascii()) else fail sheet_field.problem(
    "'sheet' is one of: {Sheet.all.map(each => each.label).join(", ")}"
  )

  // There's no default, since a wrong guess would spoil a whole print run.
  flip_field = settings.required("flip")
  flip = Flip.all.first_where(
    each => each.label == flip_field.value.lower_ascii().replace("-", " ")
  ) else fail flip_field.problem("'flip' is 'short edge' or 'long edge'")

  size_field = settings.optional("type-size")
    else return Printing { sheet, flip, points: default_points }
  points = parse_points(size_field.value)
    else fail size_field.problem("'type-size' is a whole number of points from 6 to 24")
  Printing { sheet, flip, points }
}

fn parse_points(text: Str) -> Points? { Points.of(try text.to_int()) }

fn parse_heading(words: [Text]) -> (Role, Kind)? {
  match words {
    [kind] => (Role.ordinary, try Kind.from_name(kind))
    ["spread", kind] => (Role.spread, try Kind.from_name(kind))
    ["filler", kind] => (Role.filler, try Kind.from_name(kind))
    else => none
  }
}

fn parse_piece(
  section: Section,
  roster: Roster,
  read_text: fn(Field) -> Text fails Problem,
) -> Piece {
  (role, kind) = parse_heading(section.heading) else fail section.problem(
    "expected [contributor ID], [story], [poem] or [picture], or one such as [spread poem] or "
      + "[filler picture]"
  )
  section.allow_only(["title", "by", if kind == :picture { "caption" } else { "file" }])
  title = if role == :filler { section.optional("title") } else { section.required("title") }
  bylines = if section.optional("by") is some(by) { roster.credit(by) } else { [] }
  body: Body = match kind {
    :story => :story(load(section.required("file"), read_text))
    :poem => :poem(load(section.required("file"), read_text))
    :picture => :picture(section.optional("caption")?.value)
  }

  line = section.line else panic("a section with a heading has a line")
  Piece { line, role, title: title?.value, bylines, body }
}

fn load(file: Field, read_text: fn(Field) -> Text fails Problem) -> Text {
  lines = read_text(file).lines().map(line => "{line}")
  for index, line in lines {
    if sections.unprintable(line) is some(message) {
      fail file.problem("{file.value}, line {index + 1}: {message}")
    }
  }

  text = lines.join("\n")
  if unicode.trim(text).is_empty() { fail file.problem("{file.value} is empty") }
  text
}
