// The pieces that the layout tests draw at random.
import ./contributors { Byline, Roster }
import ./sections { Field }
import ./zine { Body, Piece, Role }

// Each test keeps the forms that it can judge. Narrowing Form by a `where` would do that too, but
// then long lists are drawn far less often.
pub type Drafts = List<Draft> where 1 <= it.size <= 80

pub data Draft {
  form: Form,
  title: Title = :short,
  credit: Credit = :nobody,
  starts_page: Bool = false,
  is_wide: Bool = false,  // Its lines or its caption go on long enough to wrap.
}

pub type Form =
  | story(Groups)
  | pasted_story(Groups)  // If it's wide, it has lines of over 100 characters.
  | long_story(paragraphs: Count, words: Count)
  | haiku(Few)
  | poem(Groups)
  | long_poem(stanzas: Count, lines: Count)
  | refrains(Refrains)
  | small_picture(Millimetres, has_caption: Bool)
  | picture
  | spread_picture
  | spread_poem
  | spread_refrains
  | filler

pub type Few = Int where 1 <= it <= 3
pub type Count = Int where 1 <= it <= 12
pub type Millimetres = Int where 1 <= it <= 32

// These give the number of lines in each stanza or paragraph. A refrain fits on the smallest page.
pub type Groups = List<Count> where 1 <= it.size <= 3
pub type Refrains = List<RefrainLines> where 1 <= it.size <= 5
pub type RefrainLines = Int where 1 <= it <= 9

pub table Title | text: Str               | with_id: Str {
  short         | "Rain"                  | "T#"
  wrapped       | "The last tram to Bury" | "T# canal canal"
  one_word      | "Llanfairpwllgwyngyll"  | "T# canal canal"
  numbered      | "Issue 7"               | "T#"
  wide          | "雨の 運河通り"         | "T# canal"
}

pub table Credit | ids: Str? | printed: Str {
  nobody         | none      | ""
  sam            | "sam"     | "Sam Tempest"
  jo             | "jo"      | "j."
  both           | "jo, sam" | "j. & Sam Tempest"
}

pub fn first_with(drawn: [Draft], count: Size, is_wanted: fn(Form) -> Bool) -> List<Draft> {
  copy drawn.filter(draft => is_wanted(draft.form)).first_items(count)
}

// Returns pieces that can be told apart, since each is headed by just a title that has its index.
pub fn distinct_pieces(drafts: [Draft]) -> List<Piece> {
  List.filled_by(drafts.size, id => Piece {
    ..piece(drafts[id], id),
    title: drafts[id].title.with_id.replace("#", "{id}"),
    bylines: [],
  })
}

pub fn piece(draft: Draft, id: Int) -> Piece {
  tail = if draft.is_wide { " and so on and on" } else { "" }
  (role, body): (Role, Body) = match draft.form {
    :story(sizes) => (:ordinary, :story(unique_text(id, sizes, tail)))
    :pasted_story(sizes) => (:ordinary, :story(unique_text(id, sizes, tail.repeat(6))))
    :long_story(count, size) => (:ordinary, :story(unique_text(id, List.filled(count, size))))
    :haiku(size) => (:ordinary, :poem(unique_text(id, [size])))
    :poem(sizes) => (:ordinary, :poem(unique_text(id, sizes, tail)))
    :long_poem(count, size) => (:ordinary, :poem(unique_text(id, List.filled(count, size))))
    :refrains(sizes) => (:ordinary, :poem(repeating_text(sizes)))
    :small_picture(height, has_caption) =>
      (:ordinary, :picture(if has_caption { "c{id}{tail}" } else { none }, height))
    :picture => (:ordinary, :picture(none, none))
    :spread_picture => (:spread, :picture(none, none))
    :spread_poem => (:spread, :poem(unique_text(id, [5, 5])))
    :spread_refrains => (:spread, :poem(repeating_text([3, 3])))
    :filler => (:filler, :poem("filler"))
  }

  Piece {
    line: id,
    role,
    title: draft.title.text,
    bylines: bylines(draft.credit),
    body,
    starts_page: draft.starts_page and id % 2 == 1,  // This leaves more pieces to share pages.
  }
}

// No word is in any other line or piece, so it can be looked for on the pages.
pub fn unique_lines(id: Int, group: Int, size: Int) -> List<Text> {
  List.filled_by(size, at => "w{id}.{group}.{at}")
}

fn unique_text(id: Int, sizes: [Count], tail: Str = "") -> Text {
  List.filled_by(sizes.size, at => unique_lines(id, at, sizes[at]).join("{tail}\n")).join("\n\n")
}

fn repeating_text(sizes: [RefrainLines]) -> Text {
  stanzas = sizes.map(size => List.filled_by(size, at => "{" ".repeat(at % 3)}la {at}"))
  stanzas.map(lines => lines.join("\n")).join("\n\n")
}

fn bylines(credit: Credit) -> List<Byline> {
  ids = credit.ids else return []
  var roster = Roster.new()
  people = sections.parse("[sam]\nbyline: Sam Tempest\nname: Samira Okafor\n[jo]\nbyline: j.")
  for section in people[1..] { roster.add(section.heading[0], section) }
  roster.credit(Field { key: "by", value: ids, line: 1 })
}
