// Sets the contents list.
import unicode
import ./flow { Block, all_lines, block_lines }
import ./page { Line, Page }
import ./paper { Grid }
import ./typeset { line_letters, prose_lines }
import ./wrap { letters }

pub data Entry { title: Text, credit: Text, page: Int }

pub fn pages(entries: [Entry], grid: Grid) -> List<Page> {
  claim every page in result { page.lines.size <= grid.rows and page.frames == [] }

  // After its heading, the list has each title, page number and byline in turn, and nothing else.
  claim undotted(all_lines(result))
    == letters("Contents") + entries.flat_map(entry => entry_letters(entry))

  // Titles stop short of the widest page number by a space, a dot and a space.
  number_columns = "{entries.map(entry => entry.page).max() else 0}".size + 3
  proof wrap.ascii_letters("Contents")
  var blocks: List<Block> = [
    Block { lines: [Line { text: "Contents", style: :bold }], is_kept_together: true },
  ]
  prove without_dots(letters("Contents")) == letters("Contents")
  prove line_letters(block_lines(blocks)) == letters("Contents")
  for done, entry in entries {
    invariant undotted(block_lines(blocks))
      == letters("Contents") + entries[..done].flat_map(each => entry_letters(each))

    lines = entry_lines(entry, grid.columns - number_columns, grid.columns)
    blocks.push(Block { lines, is_kept_together: true })
  }

  flowed = flow.flow(blocks, grid.rows)
  proof typeset.empty_rows_have_no_letters(all_lines(flowed))
  proof typeset.empty_rows_have_no_letters(block_lines(blocks))
  flowed
}

fn entry_lines(entry: Entry, title_columns: wrap.Columns, columns: Int) -> List<Line> {
  claim undotted(result) == entry_letters(entry)

  var lines = prose_lines(entry.title, :plain, title_columns)
  spec title = lines
  edit last = lines[lines.size - 1]
  number = " {entry.page}"
  padded = unicode.pad_end("{last.text} ", columns - number.size, '.')
  proof leader_is_left_out(last.text, padded, entry.page)
  last.text = padded + number
  proof last_line_grew(title, lines, letters(signed_decimal(entry.page)))

  lines + prose_lines(entry.credit, :italic, title_columns)
}

// The lines' letters, without the dots that lead from a title to its number.
pub spec fn undotted(lines: [Line]) -> [Int] { without_dots(line_letters(lines)) }

pub spec fn without_dots(text: [Int]) -> [Int] { text.filter(code => code != '.') }

pub spec fn entry_letters(entry: Entry) -> [Int] {
  without_dots(letters(entry.title))
    + letters(signed_decimal(entry.page))
    + without_dots(letters(entry.credit))
}

proof fn leader_is_left_out(title: [u8], padded: [u8], page: Int) {
  require is_utf8(title),
    padded.starts_with(title),
    every byte in padded[title.size..] { byte == '.' or byte == ' ' }
  claim without_dots(letters(padded + (" ".bytes + signed_decimal(page))))
    == without_dots(letters(title)) + letters(signed_decimal(page))

  spec leader: [u8] = padded[title.size..] + " ".bytes
  spec digits = signed_decimal(page)
  prove padded + (" ".bytes + digits) == title + (leader + digits)
  prove every byte in digits { byte is '-' | '0'..='9' }
  wrap.ascii_letters(leader)
  wrap.ascii_letters(digits)
  wrap.letters_add_up(leader, digits)
  wrap.letters_add_up(title, leader + digits)
  prove without_dots(letters(leader)) == []
  prove without_dots(letters(digits)) == letters(digits)
}

proof fn last_line_grew(before: [Line], after: [Line], added: [Int]) {
  spec last = before.size - 1

  require before.size == after.size, last >= 0, before[..last] == after[..last]
  require without_dots(letters(after[last].text))
    == without_dots(letters(before[last].text)) + added

  claim undotted(after) == undotted(before) + added
}

test "each title leads to its page number, and has its byline below" {
  entries = [
    Entry { title: "Tram", credit: "Sam", page: 3 },
    Entry { title: "The last bus home", credit: "", page: 12 },
  ]
  expect pages(entries, paper.grid(:a5, 24))[0].lines.map(line => line.text)
    == ["Contents", "", "Tram ........ 3", "Sam", "", "The last", "bus home ... 12"]
}
