// These tests run the real main on a simulated machine.
import tasks
import server/scenarios {
  CommandResult, check_all_or_nothing, check_concurrent, read_file, run_command, write_file,
}
import ./end_to_end/helpers {
  a4, all_written, frames_listed, list, one_sheet, printed, rain, refused, refused_story,
  rows_of_page, run_list, run_with_sam, sams_story, spread, three_blank, two_blank, two_sheets,
  warnings_in, with_issue, written,
}

test "the reading copy has every page in order" with scenarios {
  with_issue(() => {
    expect run_list(list + spread).exit_code == 0
    expect written("reading-copy.txt") == """
      === page 1 ====




          Crumbs

      === page 2 ====

      Contents

      Rain ........ 3
      Tempest

      Pride ....... 4

      === page 3 ====

      Rain
      Tempest

      It rains
        on Canal St

      again

      === page 4 ====

      Pride

      +--------------
      |
      |   picture
      |
      +--------------

      August

      === page 5 ====



      --------------+
                    |
          picture   |
                    |
      --------------+

      === page 6 ====

      === page 7 ====

      === page 8 ====

      """
  })
}

test "the instructions for two sheets, with spreads in and off the middle" with scenarios {
  with_issue(() => {
    expect run_list(list.replace("short", "long") + spread + spread).exit_code == 0
    expect written("folding.txt") == """
      How to make one copy: 8 pages on 2 sheets of A5

      1. Print the files below in order, landscape, at 100% (not "fit to page"). Set
         the copier to two-sided, flipping on the long edge. The backs are meant to
         look upside down on screen.

      2. Try sheet 1 first. Page 2 should be behind the front cover, the same way up.
         If it isn't, change 'flip' in zine.txt, and make the sheets again.

      3. Trim each picture to its frame, as listed below. Paste the pictures into the
         frames on one printed set, the same way up as the page numbers, and copy
         that set.

      4. Lay sheet 1 down with the covers underneath, and page 2 upright on the left.

      5. Lay sheet 2 on top, back upward and with the text upright. You should now be
         looking at pages 4 and 5.

      6. Fold the left half over onto the right, so that the front cover is on top.

      7. Open it at pages 4 and 5, and staple twice through the fold from outside.

      8. Leaf through it, and check it against reading-copy.txt.

      The frames, in reading order:

      Where                                 Width  Height  Picture
      across pages 4 and 5 (in one piece)  181 mm   54 mm  Pride
      across pages 6 and 7 (cut in half)   181 mm   54 mm  Pride

      The files, in printing order:

      File                  Left page  Right page
      01-sheet-1-front.svg          8           1
      02-sheet-1-back.svg           7           2  upside down
      03-sheet-2-front.svg          6           3
      04-sheet-2-back.svg           5           4  upside down

      """
  })
}

test "the instructions give each frame's page and size, and any picture's title" with scenarios {
  with_issue(() => {
    short = "[spread poem]\ntitle: Again\nfile: poems/rain.txt"
    expect run_list("{list}\n[picture]\ntitle: Urn\n{short}\n[filler picture]").exit_code == 0
    expect frames_listed() == ["page 4 76 mm 76 mm Urn", "page 5 76 mm 98 mm", "page 7 76 mm 98 mm"]
  })
}

test "a single sheet of text needs no paste and no staples" with scenarios {
  with_issue(() => {
    expect run_command("issue out").exit_code == 0
    steps = written("folding.txt")
    expect steps.contains("short edge") and steps.contains("4. Fold")
    expect not ["Paste", "frame", "staple", "upside down"].any(word => steps.contains(word))
  })
}

test "a contribution can't add markup to a sheet" with scenarios {
  with_issue(() => {
    write_file("issue/poems/rain.txt", "</text> <3 & co")
    expect run_command("issue out").exit_code == 0
    expect written("02-sheet-1-back.svg").contains(">&lt;/text&gt; &lt;3 &amp; co</text>")
  })
}

test "a line of verse asks for its own spacing to be kept" with scenarios {
  with_issue(() => {
    write_file("issue/poems/rain.txt", "you          me")
    expect run_command("issue out").exit_code == 0
    line = written("02-sheet-1-back.svg")
      .split_text("<text")
      .first_where(part => part.contains(">you          me<"))
    expect line?.contains(`xml:space="preserve"`) == true
  })
}

test "the summary tells of blank pages and spare fillers" with scenarios {
  with_issue(() => {
    expect run_list(list + spread) == printed([two_sheets, two_blank])
    expect run_list("{list}\n[filler picture]")
      == printed([one_sheet, "no room for the filler at line 15"])
  })
}

test "a mistake is reported with its line, and nothing is written" with scenarios {
  with_issue(() => {
    (file, message) = each(
      ("poems/snow.txt", "issue/poems/snow.txt: no such file or folder"),
      ("../secret", "'file' has to be inside the issue's folder, as in poems/rain.txt"),
    )
    expect run_list(list.replace("poems/rain.txt", file)) == refused("zine.txt:14: {message}")
    expect read_file("out/reading-copy.txt") is none
  })
}

test "a zine that can't be laid out is refused, and the last edition stays" with scenarios {
  with_issue(() => {
    expect run_command("issue out").exit_code == 0
    before = all_written()
    write_file("issue/long.txt", "la\n".repeat(30))
    (source, message) = each(
      (
        "{list}\n[spread poem]\ntitle: La\nfile: long.txt",
        "zine.txt:15: a spread has two pages, but this one needs 4",
      ),
      ("back: {"word ".repeat(40)}\n{list}", "zine.txt: 'back' doesn't fit on the back cover"),
    )
    expect run_list(source) == refused(message)
    expect all_written() == before
  })
}

test "a missing list, and help" with scenarios {
  with_issue(() => {
    expect run_command("issue/poems out") == CommandResult {
      exit_code: 2,
      stderr: "zine: issue/poems/zine.txt: no such file or folder\n",
    }

    expect run_command("issue").exit_code == 2
    expect run_command("--help").stdout.contains("ISSUE OUT")
  })
}

// Leaves a two-sheet edition in out/, and a list that now makes one sheet.
fn withdraw_a_spread() {
  expect run_list(list + spread).exit_code == 0
  write_file("issue/zine.txt", list)
}

test "a shorter edition leaves no sheet of the last one" with scenarios {
  with_issue(() => {
    withdraw_a_spread()
    write_file("out/.DS_Store", "x")
    expect run_command("issue out").exit_code == 0
    expect read_file("out/03-sheet-2-front.svg") is none
  })
}

test "a file that the editor added or changed is never lost" with scenarios {
  with_issue(() => {
    withdraw_a_spread()
    name = each("notes.txt", "01-sheet-1-front.svg", "art/cover.png")
    write_file("out/{name}", "mine")
    result = run_command("issue out")
    expect result.exit_code == 3 and result.stderr.contains("has {name.cut('/').0}, which")
    expect written(name) == "mine"
  })
}

test "the issue's own folder can't be the output" with scenarios {
  with_issue(() => {
    expect run_command("issue {each("issue", "issue/poems", "issue/zine.txt", ".")}").exit_code == 3
    expect read_file("issue/zine.txt") == list and read_file("issue/poems/rain.txt") == rain
  })
}

test "an output folder that can't be made is named" with scenarios {
  with_issue(() => {
    expect run_command("issue no/out") == CommandResult {
      exit_code: 3,
      stderr: "zine: can't write no/out: no such file or folder\n",
    }
  })
}

test "whatever fails, the output is the old edition or the new one" with scenarios {
  with_issue(() => {
    withdraw_a_spread()
    check_all_or_nothing("issue out")
  })
}

test "two runs at once act as if one ran after the other" with scenarios {
  with_issue(() => {
    withdraw_a_spread()
    check_concurrent("issue out", "issue out", busy: ["busy"])
  })
}

test "any text, anywhere in the list or a piece, is printed or refused" (at: u16, text: Text) {
  source = list + spread
  cut = Int(at) % source.size
  tasks.isolated(limits: tasks.Limits { cpu: :total(1s), memory: 1 << 28 }, () => {
    _ = edition.made("{source[..cut]}{text}{source[cut..]}", rain) catch _ {}
    _ = edition.made(source, text) catch _ {}
  })
}

test "a picture that's too tall is refused, with the greatest height that fits" with scenarios {
  with_issue(() => {
    picture = "{a4}\n[picture]\ntitle: One\nheight: "
    expect run_list("{picture}{each("165", "99999999999999999999999")}\n") == refused(
      "zine.txt:6: this picture is too tall for its page; the greatest 'height' that fits is 164"
    )
    expect run_list("{picture}164\n").exit_code == 0
    expect frames_listed() == ["page 3 122 mm 164 mm One"]
  })
}

test "the reading copy shows a shared page as it's printed" with scenarios {
  with_issue(() => {
    picture = "[picture]\ntitle: Urn\nheight: 20\n"
    source = "share-pages: yes\n{list.replace("24", "12")}\n{picture}caption: Tea\n{picture}"
    expect run_list(source.replace("A5", "A4")).exit_code == 0
    frame = """
      +-----------------------------------------------+
      |                                               |
      |                    picture                    |
      +-----------------------------------------------+
      """
    expect rows_of_page(3).join("\n")
      == "Rain\nTempest\n\nIt rains\n  on Canal St\n\nagain\n\n\nUrn\n\n{frame}\n\nTea\n\n\nUrn\n\n{frame}"
    expect frames_listed() == ["page 3 124 mm 21 mm Urn", "page 3 124 mm 21 mm Urn"]
  })
}

const a4_shared = "{a4}share-pages: yes\n"

// Writes a poem whose stanzas have these numbers of lines, and returns its four lines of the list.
fn poem_of(title: Str, stanzas: [Int]) -> Text {
  verses = List.filled_by(stanzas.size, at => {
    List.filled_by(stanzas[at], line => "verse {at + 1}, line {line + 1}\n").join("")
  })

  write_file("issue/{title}.txt", verses.join("\n"))
  "\n[poem]\ntitle: {title}\nfile: {title}.txt\n"
}

fn picture_of(title: Str, height: Int) -> Text { "\n[picture]\ntitle: {title}\nheight: {height}\n" }

test "three short poems share a page" with scenarios {
  with_issue(() => {
    expect run_list(a4_shared + poem_of("One", [3]) + poem_of("Two", [3]) + poem_of("Three", [3]))
      == printed([one_sheet, "page 3 is shared by the pieces at lines 7, 11, 15"])
  })
}

test "a poem that fits on one page shares only if all of it fits" with scenarios {
  with_issue(() => {
    fitting = poem_of("One", [18]) + poem_of("Two", [4, 4, 4])
    a_row_over = poem_of("Three", [18]) + poem_of("Four", [4, 4, 5])
    expect run_list(a4_shared + fitting + a_row_over)
      == printed([two_sheets, two_blank, "page 3 is shared by the pieces at lines 7, 11"])
  })
}

test "a longer poem shares if its first stanza fits, or two rows of a tall one" with scenarios {
  with_issue(() => {
    poems = poem_of("One", [18])
      + poem_of("Two", [14, 30])
      + poem_of("Three", [40])
      + poem_of("Four", [1])
    expect run_list(a4_shared + poems) == printed([
      two_sheets,
      "1 page is blank; a filler could go there",
      "page 3 is shared by the pieces at lines 7, 11",
      "page 4 is shared by the pieces at lines 11, 15",
    ])
  })
}

test "a story runs on from a shared page, and warnings come last" with scenarios {
  with_issue(() => {
    sentence = "the tram went past the canal and the rain came on again "
    write_file("issue/p1.txt", sentence.repeat(6))
    write_file("issue/p3.txt", "{sentence.repeat(2)}\n\nLove, Joanna\n")
    source = "{a4_shared}\n[contributor jo]\nbyline: j.\nname: Joanna Whitlock\n"
      + "{poem_of("One", [29])}\n[story]\ntitle: Two\nby: jo\nfile: p1.txt\n"
      + "{poem_of("Three", [24])}\n[story]\ntitle: Four\nby: jo\nfile: p3.txt\n"
    expect run_list(source) == printed([
      two_sheets,
      two_blank,
      "page 3 is shared by the pieces at lines 11, 15",
      "page 4 is shared by the pieces at lines 15, 20",
      "check p3.txt for part of the name on line 9: line 3",
    ])
  })
}

test "small pictures share a page, to the last row" with scenarios {
  with_issue(() => {
    fitting = picture_of("One", 60) + picture_of("Two", 82)
    a_row_over = picture_of("Three", 60) + picture_of("Four", 83)
    expect run_list("{a4_shared}{fitting}{a_row_over}{picture_of("Five", 1)}caption: A stamp.\n")
      == printed([
        two_sheets,
        two_blank,
        "page 3 is shared by the pieces at lines 7, 11",
        "page 5 is shared by the pieces at lines 19, 23",
      ])
    expect frames_listed() == [
      "page 3 122 mm 63 mm One",
      "page 3 122 mm 82 mm Two",
      "page 4 122 mm 63 mm Three",
      "page 5 122 mm 86 mm Four",
      "page 5 122 mm 13 mm Five",
    ]
  })
}

test "spreads, whole-page pictures and fillers keep their pages" with scenarios {
  with_issue(() => {
    fillers =
      ["Doodle", "Maze", "Badge"].map(title => picture_of(title, 20).replace("[", "[filler "))
    source = "{a4_shared}{poem_of("One", [3])}{picture_of("Two", 40).replace("[", "[spread ")}"
      + "{poem_of("Three", [3])}\n[picture]\ntitle: Four\n{poem_of("Five", [3])}"
      + "{poem_of("Six", [3])}new-page: yes\n{picture_of("Seven", 40)}{fillers.join("")}"
    expect run_list(source) == printed([
      "12 pages on 3 sheets",
      "no room for the filler at line 43",
      "page 9 is shared by the pieces at lines 26, 31",
    ])
    expect frames_listed() == [
      "across pages 4 and 5 (cut in half) 271 mm 41 mm Two",
      "page 7 122 mm 164 mm Four",
      "page 9 122 mm 41 mm Seven",
      "page 10 122 mm 22 mm Doodle",
      "page 11 122 mm 22 mm Maze",
    ]
  })
}

test "share-pages is yes or no" with scenarios {
  with_issue(() => {
    expect run_list("{a4}share-pages: maybe\n{poem_of("One", [3])}")
      == refused("zine.txt:5: 'share-pages' is 'yes' or 'no'")
  })
}

const a4_marked = "{a4}mark-continued: yes\n"

fn story_row(number: Int) -> Text {
  "Row {number.zero_pad(2)} of the story goes on right up to the far margin."
}

// Writes a story of one paragraph that takes this many rows, and returns its four lines of the
// list.
fn story_of(title: Str, rows: Int) -> Text {
  write_file("issue/story.txt", List.filled_by(rows, at => story_row(at + 1)).join("\n"))
  "\n[story]\ntitle: {title}\nfile: story.txt\n"
}

test "a continued row takes two of a page's rows, on the sheets and in the reading copy"
    with scenarios {
  with_issue(() => {
    expect run_list(a4_marked + story_of("Tram", 73)) == printed([two_sheets, two_blank])
    expect rows_of_page(2) == ["Contents", "", "Tram {".".repeat(51)} 3"]
    expect rows_of_page(3)[..3] == ["Tram", "", story_row(1)]
    expect rows_of_page(4)[..3] == ["Tram (continued)", "", story_row(37)]
    expect rows_of_page(5) == ["Tram (continued)", "", story_row(73)]

    drawn =
      written("04-sheet-2-back.svg").split_text("<text").filter(part => part.contains("(cont"))
    expect drawn.map(part => part.contains(`font-style="italic"`)) == [true, true]
  })
}

test "a title that would make the row too wide is left out of it" with scenarios {
  with_issue(() => {
    expect run_list(a4_marked + story_of("The Night That We All Missed the Last Tram to Bury", 72))
      == printed([two_sheets, three_blank])
    expect rows_of_page(4)[..3] == ["(continued)", "", story_row(37)]
  })
}

test "mark-continued: no is the same as leaving it out" with scenarios {
  with_issue(() => {
    expect run_list("{a4}mark-continued: No\n{story_of("Tram", 73)}")
      == printed([two_sheets, three_blank])
    expect rows_of_page(4)[0] == story_row(37)
    with_no = written(".made-by-zine")
    expect run_list(a4 + story_of("Tram", 73)).exit_code == 0
    expect written(".made-by-zine") == with_no
  })
}

test "a marked poem may need another page" with scenarios {
  with_issue(() => {
    expect run_list(a4_marked + poem_of("Rain", List.filled(25, 2)))
      == printed([two_sheets, two_blank])
    expect rows_of_page(5) == ["Rain (continued)", "", "verse 25, line 1", "verse 25, line 2"]
  })
}

test "the next piece's opening has to fit in the rows that a marked page has left" with scenarios {
  with_issue(() => {
    both = "{a4_shared}mark-continued: yes\n"
    expect run_list(both + story_of("Tram", 65) + poem_of("Quiz", [3]))
      == printed([two_sheets, three_blank, "page 4 is shared by the pieces at lines 8, 12"])
    expect run_list(both + story_of("Tram", 66) + poem_of("Quiz", [3]))
      == printed([two_sheets, two_blank])
  })
}

test "a spread isn't marked, so it still holds two full pages" with scenarios {
  with_issue(() => {
    expect run_list(a4_marked + story_of("Tram", 74).replace("[", "[spread "))
      == printed([two_sheets, three_blank])
    expect not written("reading-copy.txt").contains("continued")
  })
}

test "a contents list of several pages isn't marked" with scenarios {
  with_issue(() => {
    expect run_list(a4_marked + poem_of("Quiz", [3]).repeat(25)).exit_code == 0
    expect rows_of_page(3)[0].starts_with("Quiz ...")
    expect not written("reading-copy.txt").contains("continued")
  })
}

test "mark-continued is yes or no" with scenarios {
  with_issue(() => {
    expect run_list("{a4}mark-continued: always\n{poem_of("Quiz", [3])}")
      == refused("zine.txt:5: 'mark-continued' is 'yes' or 'no'")
  })
}

test "short words aren't cut in two when the spaces aren't plain ones" with scenarios {
  with_issue(() => {
    space = each("\u{a0}", "\u{2003}", "\u{2009}")
    rows = [
      "I walked past the door three times before I went in and",
      "the first time I was early.",
    ]
    story = List.filled(24, rows.join(" ")).join(" ").replace(" ", space)
    expect run_with_sam("byline: Tempest\n{sams_story}", story)
      == printed([two_sheets, three_blank])
    expect rows_of_page(3)[3] == rows[0].replace(" ", space)
  })
}

test "a no-break space at the end of a line doesn't split a stanza" with scenarios {
  with_issue(() => {
    line = "It knows what your mum called me, and what she says to you"
    poem = "{line}{each("\u{a0}", " \u{a0}")}\n{"la\n".repeat(34)}"
    expect run_with_sam("byline: Tempest\n{sams_story.replace("story", "poem")}", poem)
      == printed([one_sheet])
    expect rows_of_page(3)[3..5] == [line, "la"]
  })
}

test "a story from a word processor has a paragraph for each line" with scenarios {
  with_issue(() => {
    tram = "We met on the towpath after the last tram had gone, and for a long while neither of us said anything."
    talk = "{"\"Hi,\" she said.\n\"Hello.\"\n".repeat(8)}\"Hi,\" she said.\n"
    expect run_with_sam("byline: Tempest\n{sams_story}", "{tram}\n{talk}")
      == printed([two_sheets, three_blank])
    expect rows_of_page(3)[5..9] == ["", "\"Hi,\" she said.", "", "\"Hello.\""]

    // With "bus", the line has just 100 characters.
    bus = "    {tram.replace("tram", "bus")}  \n{talk}\n{tram}\n\"Bye.\"\n"
    expect run_with_sam("byline: Tempest\n{sams_story}", bus) == printed([one_sheet])

    signed = "{tram}\n{talk}Love, Don\n"
    expect run_with_sam("byline: Tempest\nname: Don\n{sams_story}", signed) == refused_story(19, 6)
    expect warnings_in(run_with_sam("byline: Tempest\nname: Don Wu\n{sams_story}", signed))
      == ["check s.txt for part of the name on line 6: line 19"]
  })
}
