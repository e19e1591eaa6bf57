// The texts that a zine prints, each with the place where the editor can change it.
import ../sections { Field, Problem }
import ./search { Match }

// A refusal gives the `label`, such as "this title", and the line of the piece's heading, if any.
pub data Excerpt { text: Text, source: Source, label: Text, heading_line: Int? }

pub type Source = list_line(Int) | file(Text)

// There's no excerpt for a key that was left out.
pub fn of_field(field: Field?, label: Str, heading_line: Int? = none) -> List<Excerpt> {
  claim texts(result) == if_given(field?.value)

  given = field else return []
  [Excerpt { text: given.value, source: :list_line(given.line), label, heading_line }]
}

// The message doesn't repeat the detail.
pub fn Excerpt.refusal(self, found: Match) -> Problem {
  place = if @source is :file(name) { "{name}, line {found.line}: " } else { "" }
  Problem {
    line: @heading_line,
    message: "{place}{@label} would print the private detail on line {found.detail_line}",
  }
}

pub spec fn texts(excerpts: [Excerpt]) -> [Text] { excerpts.map(excerpt => excerpt.text) }

pub spec fn if_given(text: Text?) -> [Text] {
  if text is some(given) { [given] } else { [] }
}
