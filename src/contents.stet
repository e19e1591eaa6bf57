// Sets the contents list.
import unicode
import ./flow { Block }
import ./page { Line, Page }
import ./paper { Grid }
import ./typeset { prose_lines }
import ./wrap

pub data Entry { title: Text, credit: Text, page: Int }

pub fn pages(entries: [Entry], grid: Grid) -> List<Page> {
  // Titles stop short of the widest page number by a space, a dot and a space.
  number_columns = "{entries.map(entry => entry.page).max() else 0}".size + 3
  var blocks: List<Block> = [
    Block { lines: [Line { text: "Contents", style: :bold }], is_kept_together: true },
  ]
  for entry in entries {
    lines = entry_lines(entry, grid.columns - number_columns, grid.columns)
    blocks.push(Block { lines, is_kept_together: true })
  }

  flow.flow(blocks, grid.rows)
}

fn entry_lines(entry: Entry, title_columns: wrap.Columns, columns: Int) -> List<Line> {
  var lines = prose_lines(entry.title, :plain, title_columns)
  edit last = lines[lines.size - 1]
  number = " {entry.page}"
  last.text = unicode.pad_end("{last.text} ", columns - number.size, '.') + number

  lines + prose_lines(entry.credit, :italic, title_columns)
}

test "each title leads to its page number, and has its byline below" {
  entries = [
    Entry { title: "Tram", credit: "Sam", page: 3 },
    Entry { title: "The last bus home", credit: "", page: 12 },
  ]
  expect pages(entries, paper.grid(:a5, 24))[0].lines.map(line => line.text)
    == ["Contents", "", "Tram ........ 3", "Sam", "", "The last", "bus home ... 12"]
}
