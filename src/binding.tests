import ./page { Frame, Line }

// In these tests, each letter is one page, and a dot is a blank one.
fn pages(letters: Str) -> List<Page> {
  letters.char_list().map(letter => Page { lines: [Line { text: "{letter}" }] })
}

fn piece(letters: Str) -> Run { Run { pages: pages(letters), is_spread: false } }
fn spread(letters: Str) -> Run { Run { pages: pages(letters), is_spread: true } }

fn bound(runs: [Run], fillers: Str) -> Bound {
  bind(pages("<c"), runs, pages(fillers), pages(">")[0])
}

fn Bound.letters(self) -> Text {
  @pages.map(page => page.lines.first()?.text else ".").join("")
}

test "blank pages go before the back cover" {
  expect bound([piece("a")], "").letters() == "<ca>"
  expect bound([piece("ab")], "").letters() == "<cab...>"
}

test "a spread waits for a left-hand page" {
  expect bound([spread("LR")], "").letters() == "<c.LR..>"
  expect bound([piece("a"), spread("LR"), spread("lr")], "").letters() == "<caLRlr>"
}

test "fillers take spare pages, and never add a sheet" {
  expect bound([spread("LR")], "12").letters() == "<c1LR2.>"
  expect bound([piece("a")], "12").letters() == "<ca>"
}

type Shape = one_page | three_pages | two_facing

test "fillers are used once each, in order, before any blank" (shapes: List<Shape>, count: u8) {
  runs = shapes.map(shape => match shape {
    :one_page => piece("a")
    :three_pages => piece("bcd")
    :two_facing => spread("LR")
  })

  fillers = "12345".first_bytes(Int(count) % 6)
  book = bound(runs, fillers)
  spare = book.letters().char_list().filter(letter => letter is '1'..='5' | '.')
  expect spare == (fillers + ".".repeat(spare.size)).first_bytes(spare.size).char_list()
  expect book.blank_pages == spare.count(letter => letter == '.')
  expect book.fillers_used == spare.size - book.blank_pages
}

// A run whose first page has `top` empty rows.
fn lower(top: Size, letters: Str) -> Run {
  var run = Run { ..piece(letters), top }
  run.pages[0].lines = List.filled(top, Line {}) + run.pages[0].lines
  run
}

test "a run that begins partway down goes on the page where the last one ended" {
  book = bound([piece("ab"), lower(3, "c"), lower(6, "de"), lower(3, "f"), spread("LR")], "1")
  expect book.first_pages == [3, 4, 4, 5, 6]
  expect book.pages.map(page => page.lines.map(line => line.text).join("/"))
    == ["<", "c", "a", "b///c///d", "e///f", "L", "R", ">"]
}

test "a shared page has the frames of all of its runs" {
  var first = piece("a"), second = lower(3, "b")
  first.pages[0].frames.push(Frame { first_row: 0, rows: 1, part: :whole })
  second.pages[0].frames.push(Frame { first_row: 3, rows: 1, part: :whole })
  expect bound([first, second], "").pages[2].frames.map(frame => frame.first_row) == [0, 3]
}
