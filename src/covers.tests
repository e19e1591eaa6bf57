const small = paper.grid(:a5, 24)

fn inked(page: Page) -> List<Text> {
  page.lines.filter(line => line.text != "").map(line => "{line.style.name} {line.text}")
}

test "the title is a banner unless that would break a word" {
  expect inked(front(Cover { title: "Canal Crumbs", subtitle: "No. 7", back: none }, small))
    == ["banner Canal", "banner Crumbs", "plain No. 7"]
  expect inked(front(Cover { title: "Manchester", subtitle: none, back: none }, small))
    == ["bold Manchester"]
}

test "a cover that doesn't fit is refused" {
  long = "word ".repeat(30)
  expect front(Cover { title: "T", subtitle: long, back: none }, small) fails Problem { .. }
  expect back(Cover { title: "T", subtitle: none, back: long }, small) fails Problem { .. }
}

test "a banner's rows may end at any kind of space" {
  title = "Canal{each("\u{a0}", "\u{2003}", "\u{3000}")}Crumbs"
  expect inked(front(Cover { title, subtitle: none, back: none }, small))
    == ["banner Canal", "banner Crumbs"]
}
