import ./page { Line }

// In these tests, each letter is one page, and a dot is a blank one.
fn pages(letters: Str) -> List<Page> {
  letters.char_list().map(letter => Page { lines: [Line { text: "{letter}" }] })
}

fn piece(letters: Str) -> Run { Run { pages: pages(letters), is_spread: false } }
fn spread(letters: Str) -> Run { Run { pages: pages(letters), is_spread: true } }

fn bound(runs: [Run], fillers: Str) -> Bound {
  bind(pages("<c"), runs, pages(fillers), pages(">")[0])
}

fn Bound.letters(self) -> Text {
  @pages.map(page => page.lines.first()?.text else ".").join("")
}

test "blank pages go before the back cover" {
  expect bound([piece("a")], "").letters() == "<ca>"
  expect bound([piece("ab")], "").letters() == "<cab...>"
}

test "a spread waits for a left-hand page" {
  expect bound([spread("LR")], "").letters() == "<c.LR..>"
  expect bound([piece("a"), spread("LR"), spread("lr")], "").letters() == "<caLRlr>"
}

test "fillers take spare pages, and never add a sheet" {
  expect bound([spread("LR")], "12").letters() == "<c1LR2.>"
  expect bound([piece("a")], "12").letters() == "<ca>"
}

type Shape = one_page | three_pages | two_facing

test "fillers are used once each, in order, before any blank" (shapes: List<Shape>, count: u8) {
  runs = shapes.map(shape => match shape {
    :one_page => piece("a")
    :three_pages => piece("bcd")
    :two_facing => spread("LR")
  })

  fillers = "12345".first_bytes(Int(count) % 6)
  book = bound(runs, fillers)
  spare = book.letters().char_list().filter(letter => letter is '1'..='5' | '.')
  expect spare == (fillers + ".".repeat(spare.size)).first_bytes(spare.size).char_list()
  expect book.blank_pages == spare.count(letter => letter == '.')
  expect book.fillers_used == spare.size - book.blank_pages
}
