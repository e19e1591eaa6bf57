// What the editor's list describes. A Zine has all that gets printed, and no private details.
import ./contributors { Byline, Roster }
import ./folding { Flip }
import ./paper { Points, Sheet }
import ./privacy/excerpts { Excerpt, if_given }
import ./sections { Field, Problem, Section }
import ./warnings { Findings, Warning }

// The warnings are kept out of the Zine, so that they can't change what's printed.
pub data Issue { zine: Zine, warnings: List<Warning> }

pub data Zine {
  cover: Cover,
  printing: Printing,
  pieces: List<Piece>,
  shares_pages: Bool = false,
  marks_continued: Bool = false,
}

pub data Cover { title: Text, subtitle: Text?, back: Text? }
pub data Printing { sheet: Sheet, flip: Flip, points: Points }

// `line` is where the piece's heading is in the list. Only a filler may have no title.
pub data Piece {
  line: Int,
  role: Role,
  title: Text?,
  bylines: List<Byline>,
  body: Body,
  starts_page: Bool = false,
}

pub type Role = ordinary | spread | filler
pub type Body = story(Text) | poem(Text) | picture(caption: Text?, height: Millimetres?)
pub type Millimetres = Size where it >= 1

type Kind = story | poem | picture

const default_points = 10

// `read_text` returns the text that a `file:` field names.
pub fn parse(source: Str, read_text: fn(Field) -> Text fails Problem) -> Issue {
  // The covers' text is from the top of the list, and each piece is from its own section.
  claim if succeeds and sections.parse(source) returns parsed {
    is_cover_of(parsed[0], result.zine.cover)
      and result.zine.pieces.size == piece_sections(parsed).size
      and every at, section in piece_sections(parsed) {
        is_piece_of(section, result.zine.pieces[at])
      }
  }

  // A piece has the byline that each contributor on its `by` line chose, in order, and no other.
  claim if succeeds and sections.parse(source) returns parsed {
    every at, section in piece_sections(parsed) {
      if section.value_of("by") is some(by) {
        are_chosen_by(contributors.ids(by), result.zine.pieces[at].bylines, parsed)
      } else {
        result.zine.pieces[at].bylines.size == 0
      }
    }
  }

  // What's searched for private details is all the text of the covers and the pieces.
  claim if succeeds {
    any check_privacy(searched, _) returned found {
      excerpts.texts(searched) == printed_texts(result.zine.cover, result.zine.pieces)
        and found == result.warnings
    }
  }

  parsed = sections.parse(source)
  settings = parsed[0]
  settings.allow_only([
    "title", "subtitle", "back", "sheet", "flip", "type-size", "share-pages", "mark-continued",
  ])
  (cover, cover_excerpts) = parse_cover(settings)
  printing = parse_printing(settings)
  shares_pages = is_yes(settings, "share-pages")
  marks_continued = is_yes(settings, "mark-continued")

  var roster = Roster.new()
  for section in parsed[1..] {
    invariant every id: Text {
      if roster.byline_of(id) is some(byline) { has_chosen(id, byline, parsed) }
    }

    if section.heading is ["contributor", id] { roster.add(id, section) }
  }

  described = parsed[1..].filter(section => section.heading is not ["contributor", _])
  var pieces = List<Piece>(), printed = cover_excerpts
  for done, section in described {
    invariant excerpts.texts(printed) == printed_texts(cover, pieces)
    invariant pieces.size == done and every at in 0..done { is_piece_of(described[at], pieces[at]) }
    invariant every at in 0..done {
      if described[at].value_of("by") is some(by) {
        are_chosen_by(contributors.ids(by), pieces[at].bylines, parsed)
      } else {
        pieces[at].bylines.size == 0
      }
    }

    (piece, piece_excerpts) = parse_piece(section, roster, read_text)
    pieces.push(piece)
    printed.append(piece_excerpts)
  }

  if pieces.all(piece => piece.role == :filler) {
    fail settings.problem("there's nothing to print; list a [story], a [poem] or a [picture]")
  }

  warnings = check_privacy(printed, roster)
  Issue { zine: Zine { cover, printing, pieces, shares_pages, marks_continued }, warnings }
}

// Refuses the first excerpt that has a private detail, and otherwise warns of each part of a name.
// This includes fillers and bylines that may not be used, since a small edit could bring one in.
fn check_privacy(printed: [Excerpt], roster: Roster) -> List<Warning> {
  var findings = Findings.new()
  for excerpt in printed {
    match roster.search(excerpt.text) {
      :detail(found) => fail excerpt.refusal(found)
      :name_parts(parts) => findings.add(excerpt.source, parts)
    }
  }

  findings.add(:file(sections.list_name), roster.name_parts_in_bylines())
  findings.warnings()
}

fn parse_cover(settings: Section) -> (Cover, List<Excerpt>) {
  claim if succeeds {
    is_cover_of(settings, result.0) and excerpts.texts(result.1) == cover_texts(result.0)
  }

  title = settings.required("title")
  subtitle = settings.optional("subtitle")
  back = settings.optional("back")
  printed = excerpts.of_field(title, "the cover")
    + excerpts.of_field(subtitle, "the cover")
    + excerpts.of_field(back, "the cover")
  (Cover { title: title.value, subtitle: subtitle?.value, back: back?.value }, printed)
}

fn parse_printing(settings: Section) -> Printing {
  sheet_field = settings.required("sheet")
  sheet = Sheet.from_name(sheet_field.value.lower_ascii()) else fail sheet_field.problem(
    "'sheet' is one of: {Sheet.all.map(each => each.label).join(", ")}"
  )

  // There's no default, since a wrong guess would spoil a whole print run.
  flip_field = settings.required("flip")
  flip = Flip.all.first_where(
    each => each.label == flip_field.value.lower_ascii().replace("-", " ")
  ) else fail flip_field.problem("'flip' is 'short edge' or 'long edge'")

  size_field = settings.optional("type-size")
    else return Printing { sheet, flip, points: default_points }
  points = parse_points(size_field.value)
    else fail size_field.problem("'type-size' is a whole number of points from 6 to 24")
  Printing { sheet, flip, points }
}

fn parse_points(text: Str) -> Points? { Points.of(try text.to_int()) }

// A key that's left out means no.
fn is_yes(section: Section, key: Str) -> Bool {
  field = section.optional(key) else return false
  match field.value.lower_ascii() {
    "yes" => true
    "no" => false
    else => fail field.problem("'{key}' is 'yes' or 'no'")
  }
}

fn parse_heading(words: [Text]) -> (Role, Kind)? {
  match words {
    [kind] => (Role.ordinary, try Kind.from_name(kind))
    ["spread", kind] => (Role.spread, try Kind.from_name(kind))
    ["filler", kind] => (Role.filler, try Kind.from_name(kind))
    else => none
  }
}

fn parse_piece(
  section: Section,
  roster: Roster,
  read_text: fn(Field) -> Text fails Problem,
) -> (Piece, List<Excerpt>) {
  claim if succeeds { is_piece_of(section, result.0) }
  claim if succeeds { excerpts.texts(result.1) == piece_texts(result.0) }
  claim if succeeds {
    if section.value_of("by") is some(by) {
      result.0.bylines.size == contributors.ids(by).size and every at, id in contributors.ids(by) {
        roster.byline_of(id) == result.0.bylines[at].text
      }
    } else {
      result.0.bylines.size == 0
    }
  }

  // A story or a poem is what was loaded for the section's own `file` line.
  claim if succeeds and result.0.body is :story(text) | :poem(text) {
    any load(file, _) returned loaded { loaded == text and section.value_of("file") == file.value }
  }

  (role, kind) = parse_heading(section.heading) else fail section.problem(
    "expected [contributor ID], [story], [poem] or [picture], or one such as [spread poem] or "
      + "[filler picture]"
  )
  if kind == :picture {
    section.allow_only(["title", "by", "caption", "height", "new-page"])
  } else {
    section.allow_only(["title", "by", "file", "new-page"])
  }

  title = if role == :filler { section.optional("title") } else { section.required("title") }
  bylines = if section.optional("by") is some(by) { roster.credit(by) } else { [] }
  line = section.line else panic("a section with a heading has a line")
  (body, body_excerpts) = parse_body(section, kind, read_text)
  starts_page = is_yes(section, "new-page")
  var printed = excerpts.of_field(title, "this title", line)
  printed.append(body_excerpts)
  (Piece { line, role, title: title?.value, bylines, body, starts_page }, printed)
}

fn parse_body(
  section: Section,
  kind: Kind,
  read_text: fn(Field) -> Text fails Problem,
) -> (Body, List<Excerpt>) {
  if kind == :picture {
    caption = section.optional("caption")
    printed = excerpts.of_field(caption, "this caption", section.line)
    return (:picture(caption?.value, parse_height(section)), printed)
  }

  file = section.required("file")
  text = load(file, read_text)
  excerpt = Excerpt {
    text,
    source: :file(file.value),
    label: "this text",
    heading_line: section.line,
  }

  (if kind == :story { :story(text) } else { :poem(text) }, [excerpt])
}

// A number that's too large to hold is too tall for any page, and is refused as that later.
fn parse_height(section: Section) -> Millimetres? {
  field = try section.optional("height")
  if field.value.bytes.parse_size_clamped() is some(height) and height >= 1 { return height }
  fail field.problem("'height' is a whole number of millimetres above zero, as in 'height: 60'")
}

fn load(file: Field, read_text: fn(Field) -> Text fails Problem) -> Text {
  lines = read_text(file).lines().map(line => "{line}")
  for index, line in lines {
    if sections.unprintable(line) is some(message) {
      fail file.problem("{file.value}, line {index + 1}: {message}")
    }
  }

  text = lines.join("\n")
  if sections.looks_blank(text) { fail file.problem("{file.value} is empty") }
  text
}

spec fn piece_sections(parsed: [Section]) -> [Section] {
  if parsed.size == 0 { return [] }
  parsed[1..].filter(section => section.heading is not ["contributor", _])
}

spec fn printed_texts(cover: Cover, pieces: [Piece]) -> [Text] {
  cover_texts(cover) + pieces.flat_map(piece => piece_texts(piece))
}

spec fn cover_texts(cover: Cover) -> [Text] {
  [cover.title] + if_given(cover.subtitle) + if_given(cover.back)
}

spec fn piece_texts(piece: Piece) -> [Text] {
  if_given(piece.title) + match piece.body {
    :story(text) | :poem(text) => [text]
    :picture(caption, _) => if_given(caption)
  }
}

spec fn is_cover_of(settings: Section, cover: Cover) -> Bool {
  settings.value_of("title") == cover.title
    and settings.value_of("subtitle") == cover.subtitle
    and settings.value_of("back") == cover.back
}

spec fn is_piece_of(section: Section, piece: Piece) -> Bool {
  piece.title == section.value_of("title")
    and (piece.role == :spread) == (section.heading is ["spread", _])
    and (piece.role == :filler) == (section.heading is ["filler", _])
    and match piece.body {
      :story(_) => section.heading.last() == "story"
      :poem(_) => section.heading.last() == "poem"
      :picture(caption, _) =>
        section.heading.last() == "picture" and caption == section.value_of("caption")
    }
}

spec fn are_chosen_by(ids: [Text], bylines: [Byline], parsed: [Section]) -> Bool {
  bylines.size == ids.size and every at, id in ids { has_chosen(id, bylines[at].text, parsed) }
}

spec fn has_chosen(id: Str, byline: Str, parsed: [Section]) -> Bool {
  any section in parsed {
    section.heading is ["contributor", named]
      and named == id
      and section.value_of("byline") == byline
  }
}
