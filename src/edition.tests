// These tests go from the editor's list to the files, with no disk.
import unicode
import ./paper { Points, Sheet }

// Every `file` holds the contribution. Returns none if the list is good but can't be laid out.
pub fn made(source: Str, contribution: Str) -> List<File>? {
  parsed = zine.parse(source, _ => "{contribution}").zine
  laid_out = magazine.lay_out(parsed) catch _ { return none }
  files(laid_out, parsed.printing)
}

table Fragment | text: Str {
  word         | "canal"
  long_word    | "Llanfairpwllgwyngyll"
  space        | " "
  tab          | "\t"
  no_break     | "\u{a0}"
  wide         | "語"
  accent       | "\u{308}"
  flag         | "🏳️‍⚧️"
  keycap       | "7\u{fe0f}\u{20e3}"
  jamo         | "\u{1100}"
  markup       | "<&>"
}

type Fragments = List<Fragment> where it.size <= 12

fn attribute(element: Str, name: Str) -> Int {
  element.cut_text(" {name}=\"").1?.cut('"').0.to_int() else panic("it has no {name}")
}

// The odd text is tried in one place at a time, so that one that's refused doesn't hide the others.
fn check_margins(fragments: [Fragment], sheet: Sheet, points: Points) {
  odd = "x{fragments.map(fragment => fragment.text).join("")}"
  source = """
    title: COVER
    subtitle: STRAPLINE
    back: BACK
    sheet: {sheet.name}
    flip: long edge
    type-size: {points}
    [contributor jo]
    byline: BYLINE
    [story]
    title: TITLE
    by: jo
    file: a
    [poem]
    title: Poem
    file: a
    [picture]
    title: Picture
    caption: CAPTION
    """
  for place in ["COVER", "STRAPLINE", "BACK", "BYLINE", "TITLE", "CAPTION"] {
    edition = made(source.replace(place, odd), "{odd}\n  \t{odd} {odd}") else {
      expect place != "BYLINE" and place != "TITLE" and unicode.display_width(odd) > 10
      continue
    }

    check_drawn(edition, sheet)
  }
}

fn check_drawn(edition: [File], sheet: Sheet) {
  for element in edition[2..].flat_map(
    file => file.contents.split_text("<text")[1..].map(part => "{part}")
  ) {
    (x, y) = (attribute(element, "x"), attribute(element, "y"))
    expect 1200 <= x and x + attribute(element, "textLength") <= sheet.width / 2 - 1200
    expect 1200 <= y - attribute(element, "font-size") and y <= sheet.height - 1200
  }
}

test "odd text is drawn inside the margins, on any paper" (
  fragments: Fragments,
  sheet: Sheet,
  points: Points,
) {
  check_margins(fragments, sheet, points)
}

test "odd text is drawn inside the margins, on the smallest page" (fragments: Fragments) {
  check_margins(fragments, :a5, 24)
}

test "a continued row is drawn inside the margins, whatever the title" (
  fragments: Fragments,
  points: Points,
) {
  title = "x{fragments.map(fragment => fragment.text).join("")}"
  source = "title: T\nsheet: A5\nflip: long edge\ntype-size: {points}\nmark-continued: yes\n"
    + "[poem]\ntitle: {title}\nfile: a"
  edition = made(source, "la\n".repeat(50)) else panic("it was refused")
  expect edition[0].contents.contains("(continued)\n\nla\n")
  check_drawn(edition, :a5)
}

test "a banner at the very top of the cover is inside the margin" {
  check_margins([:space, :long_word, :long_word], :a5, 24)
}

type Member = first | second | third
data Listing { heading: Heading, by: List<Member> } where by.size <= 3
type Listings = List<Listing> where it.size <= 6

table Heading    | text: Str {
  story          | "[story]\ntitle: Tram\nfile: PRIVATE.txt"
  poem           | "[poem]\ntitle: Rain\nfile: PRIVATE.txt"
  picture        | "[picture]\ntitle: Urn\ncaption: Tea"
  spread         | "[spread picture]\ntitle: Pride"
  filler_poem    | "[filler poem]\nfile: PRIVATE.txt"
  filler_picture | "[filler picture]"
}

// Every id, name, contact, file name and comment has `secret` in it.
fn list_with(secret: Str, listings: [Listing], details: Int) -> Text {
  var source = "title: Crumbs\nsheet: A5\nflip: short edge\n# PRIVATE\n[picture]\ntitle: Club\n"
  for member in Member.all {
    source.add("[contributor PRIVATE{Int(member)}]\n")
    source.add("name: PRIVATE {member.name}\ncontact: PRIVATE@example.org\n".repeat(details))
    source.add("byline: The {member.name} member\n")
  }

  for listing in listings {
    source.add("{listing.heading.text}\n")
    if not listing.by.is_empty() {
      source.add("by: {listing.by.map(member => "PRIVATE{Int(member)}").join(", ")}\n")
    }
  }

  source.replace("PRIVATE", secret)
}

test "no file depends on anything of a contributor's but the byline" (listings: Listings) {
  one = made(list_with("samira", listings, 2), "It rains") else panic("it was refused")
  expect made(list_with("wu", listings, each(0, 1)), "It rains") == one
}
