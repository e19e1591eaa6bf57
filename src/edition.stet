// The files that make up one edition of the zine.
import ./folding { Side }
import ./instructions
import ./magazine { Magazine }
import ./reading
import ./svg
import ./zine { Printing }

pub data File { name: Text, contents: Text }

pub fn files(magazine: Magazine, printing: Printing) -> List<File> {
  proved require magazine.pages.size % 4 == 0
  spec imposed = folding.impose(magazine.pages.size / 4, printing.flip)

  // After the two text files, there's a file for each side, in printing order, on the editor's
  // paper.
  claim result.size == 2 + imposed.size
  claim every at, side in imposed {
    result[2 + at].name == side_name(imposed, at)
      and result[2 + at].contents == svg.draw(side, magazine, printing.sheet)
  }

  // With the editor's flip, those sides fold into all of this magazine's pages, upright and in
  // order.
  claim every turn in 0..magazine.pages.size {
    folding.reader_sees(imposed, printing.flip, turn, turn + 1)
  }

  claim result[0].contents == reading.text(magazine)

  sides = folding.impose(magazine.sheets(), printing.flip)
  names = List.filled_by(sides.size, at => side_name(sides, at))
  var made: List<File> = [
    File { name: "reading-copy.txt", contents: reading.text(magazine) },
    File { name: "folding.txt", contents: instructions.text(magazine, printing, sides, names) },
  ]
  for at, side in sides {
    made.push(File { name: names[at], contents: svg.draw(side, magazine, printing.sheet) })
  }

  made
}

// The name starts with a serial number, so that sorting by name gives the printing order.
fn side_name(sides: [Side], at: Int) -> Text {
  serial = (at + 1).zero_pad(max("{sides.size}".size, 2))
  "{serial}-sheet-{sides[at].sheet}-{sides[at].face.name}.svg"
}

test "the sheets' names sort into printing order" {
  sides = folding.impose(each(1, 5, 50), :short_edge)
  expect List.filled_by(sides.size, at => side_name(sides, at)).is_sorted()
}
