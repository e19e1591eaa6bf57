// Lemmas for the claims in typeset.stet.
part of typeset

proof fn flat_map_twice<A: Exact, B: Exact, C: Exact>(
  xs: [A],
  f: fn(A) -> List<B>,
  g: fn(B) -> List<C>,
) {
  claim identical(xs.flat_map(f).flat_map(g), xs.flat_map(x => f(x).flat_map(g)))
}

proof fn same_texts(lines: [Line], texts: [Text]) {
  require lines.size == texts.size, every at, line in lines { line.text == texts[at] }
  claim line_letters(lines) == all_letters(texts)
}

proof fn no_letters(lines: [Line]) {
  require every line in lines { line.text == "" }
  claim line_letters(lines) == []
}

pub proof fn empty_rows_have_no_letters(lines: [Line]) {
  claim line_letters(inked(lines)) == line_letters(lines)
}

proof fn lines_have_the_text(by_group: [[Line]], text: Str) {
  require by_group.size == typed_groups(text).size
  require every at, typed in typed_groups(text) { line_letters(by_group[at]) == all_letters(typed) }

  claim line_letters(by_group.flat_map(lines => lines)) == text_letters(text)

  flat_map_twice(by_group, lines => lines, line => letters(line.text))
  flat_map_same(
    by_group,
    lines => line_letters(lines),
    typed_groups(text),
    typed => all_letters(typed),
  )
  flat_map_twice(typed_groups(text), typed => typed, line => letters(line))
  groups_have_every_line(text.lines())
}

proof fn groups_have_every_line(lines: [Text]) {
  decreases lines.size
  claim between_blanks(lines).flat_map(group => group)
    == lines.filter(line => not is_blank_line(line))

  if lines.last() is some(line) {
    before = lines[..lines.size - 1]
    groups_have_every_line(before)
    one_more_line(before, line)
    found = between_blanks(before)
    if found.last() is some(group) { prove found == found[..found.size - 1] + [group] }
  }
}

proof fn one_more_line(lines: [Text], line: Text) {
  spec before = between_blanks(lines)
  spec after = between_blanks(lines + [line])
  claim if is_blank_line(line) {
    after == before
  } else if lines.size == 0 or is_blank_line(lines[lines.size - 1]) {
    after == before + [[line]]
  } else {
    before.size > 0 and after == before[..before.size - 1] + [before[before.size - 1] + [line]]
  }

  one_more_part(lines, line)
}

proof fn one_more_part(lines: [Text], line: Text) {
  decreases lines.size

  spec before = lines.split_where(each => is_blank_line(each))
  spec after = (lines + [line]).split_where(each => is_blank_line(each))
  spec last = before[before.size - 1]
  claim (last.size == 0) == (lines.size == 0 or is_blank_line(lines[lines.size - 1]))
  claim after
    == if is_blank_line(line) { before + [[]] } else { before[..before.size - 1] + [last + [line]] }

  if lines.find_where(each => is_blank_line(each)) is some(end) {
    prove (lines + [line]).find_where(each => is_blank_line(each)) == end
    prove (lines + [line])[end + 1..] == lines[end + 1..] + [line]
    prove (lines + [line])[..end] == lines[..end]
    one_more_part(lines[end + 1..], line)
  }
}

proof fn one_row_each(wrapped: [[Text]]) {
  spec rows = wrapped.flat_map(texts => texts)
  claim if every texts in wrapped { texts.size == 1 } {
    rows.size == wrapped.size and every at in 0..rows.size { rows[at] == wrapped[at][0] }
  }
}
