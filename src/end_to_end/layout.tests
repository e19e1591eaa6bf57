// How the command fills pages.
import server/scenarios { write_file }
import ./helpers {
  a4, frames_listed, list, one_sheet, printed, refused, refused_story, rows_of_page, run_list,
  run_with_sam, sams_story, three_blank, two_blank, two_sheets, warnings_in, with_issue, written,
}

const a4_shared = "{a4}share-pages: yes\n"
const a4_marked = "{a4}mark-continued: yes\n"
const a4_shared_and_marked = "{a4_shared}mark-continued: yes\n"

// Writes a poem whose stanzas have these numbers of lines, and returns its four lines of the list.
fn poem_of(title: Str, stanzas: [Int]) -> Text {
  verses = List.filled_by(stanzas.size, at => {
    List.filled_by(stanzas[at], line => "verse {at + 1}, line {line + 1}\n").join("")
  })

  write_file("issue/{title}.txt", verses.join("\n"))
  "\n[poem]\ntitle: {title}\nfile: {title}.txt\n"
}

// Writes a story of one paragraph that takes this many rows, and returns its four lines of the
// list.
fn story_of(title: Str, rows: Int) -> Text {
  write_file("issue/story.txt", List.filled_by(rows, at => story_row(at + 1)).join("\n"))
  "\n[story]\ntitle: {title}\nfile: story.txt\n"
}

fn story_row(number: Int) -> Text {
  "Row {number.zero_pad(2)} of the story goes on right up to the far margin."
}

fn picture_of(title: Str, height: Int) -> Text { "\n[picture]\ntitle: {title}\nheight: {height}\n" }

// Pasted text

test "short words aren't cut in two when the spaces aren't plain ones" with scenarios {
  with_issue(() => {
    space = each("\u{a0}", "\u{2003}", "\u{2009}")
    rows = [
      "I walked past the door three times before I went in and",
      "the first time I was early.",
    ]
    story = List.filled(24, rows.join(" ")).join(" ").replace(" ", space)
    expect run_with_sam("byline: Tempest\n{sams_story}", story)
      == printed([two_sheets, three_blank])
    expect rows_of_page(3)[3] == rows[0].replace(" ", space)
  })
}

test "a no-break space at the end of a line doesn't split a stanza" with scenarios {
  with_issue(() => {
    line = "It knows what your mum called me, and what she says to you"
    poem = "{line}{each("\u{a0}", " \u{a0}")}\n{"la\n".repeat(34)}"
    expect run_with_sam("byline: Tempest\n{sams_story.replace("story", "poem")}", poem)
      == printed([one_sheet])
    expect rows_of_page(3)[3..5] == [line, "la"]
  })
}

test "a story from a word processor has a paragraph for each line" with scenarios {
  with_issue(() => {
    tram = "We met on the towpath after the last tram had gone, and for a long while neither of us said anything."
    talk = "{"\"Hi,\" she said.\n\"Hello.\"\n".repeat(8)}\"Hi,\" she said.\n"
    expect run_with_sam("byline: Tempest\n{sams_story}", "{tram}\n{talk}")
      == printed([two_sheets, three_blank])
    expect rows_of_page(3)[5..9] == ["", "\"Hi,\" she said.", "", "\"Hello.\""]

    // With "bus", the line has just 100 characters.
    bus = "    {tram.replace("tram", "bus")}  \n{talk}\n{tram}\n\"Bye.\"\n"
    expect run_with_sam("byline: Tempest\n{sams_story}", bus) == printed([one_sheet])

    signed = "{tram}\n{talk}Love, Don\n"
    expect run_with_sam("byline: Tempest\nname: Don\n{sams_story}", signed) == refused_story(19, 6)
    expect warnings_in(run_with_sam("byline: Tempest\nname: Don Wu\n{sams_story}", signed))
      == ["check s.txt for part of the name on line 6: line 19"]
  })
}

// Pictures, spreads and fillers

test "a picture that's too tall is refused, with the greatest height that fits" with scenarios {
  with_issue(() => {
    picture = "{a4}\n[picture]\ntitle: One\nheight: "
    expect run_list("{picture}{each("165", "99999999999999999999999")}\n") == refused(
      "zine.txt:6: this picture is too tall for its page; the greatest 'height' that fits is 164"
    )
    expect run_list("{picture}164\n").exit_code == 0
    expect frames_listed() == ["page 3 122 mm 164 mm One"]
  })
}

test "a spread is refused if its whole stanzas need a third page" with scenarios {
  with_issue(() => {
    expect run_list(a4 + poem_of("One", [20, 20, 20]).replace("[", "[spread "))
      == refused("zine.txt:6: a spread has two pages, but this one needs 3")
  })
}

test "fillers take the spare pages on both sides of a spread, and add no sheet" with scenarios {
  with_issue(() => {
    letter = "title: Crumbs\nsheet: Letter\nflip: long edge"
    poem = poem_of("One", [1]).replace("[", "[spread ")
    expect run_list(letter + poem + "[filler picture]\n".repeat(4))
      == printed([two_sheets, "no room for the filler at line 10"])
  })
}

// Shared pages

test "share-pages is yes or no" with scenarios {
  with_issue(() => {
    expect run_list("{a4}share-pages: maybe\n{poem_of("One", [3])}")
      == refused("zine.txt:5: 'share-pages' is 'yes' or 'no'")
  })
}

test "three short poems share a page" with scenarios {
  with_issue(() => {
    expect run_list(a4_shared + poem_of("One", [3]) + poem_of("Two", [3]) + poem_of("Three", [3]))
      == printed([one_sheet, "page 3 is shared by the pieces at lines 7, 11, 15"])
  })
}

test "the reading copy shows a shared page as it's printed" with scenarios {
  with_issue(() => {
    picture = "[picture]\ntitle: Urn\nheight: 20\n"
    source = "share-pages: yes\n{list.replace("24", "12")}\n{picture}caption: Tea\n{picture}"
    expect run_list(source.replace("A5", "A4")).exit_code == 0
    frame = """
      +-----------------------------------------------+
      |                                               |
      |                    picture                    |
      +-----------------------------------------------+
      """
    expect rows_of_page(3).join("\n")
      == "Rain\nTempest\n\nIt rains\n  on Canal St\n\nagain\n\n\nUrn\n\n{frame}\n\nTea\n\n\nUrn\n\n{frame}"
    expect frames_listed() == ["page 3 124 mm 21 mm Urn", "page 3 124 mm 21 mm Urn"]
  })
}

test "a poem that fits on one page shares only if all of it fits" with scenarios {
  with_issue(() => {
    fitting = poem_of("One", [18]) + poem_of("Two", [4, 4, 4])
    a_row_over = poem_of("Three", [18]) + poem_of("Four", [4, 4, 5])
    expect run_list(a4_shared + fitting + a_row_over)
      == printed([two_sheets, two_blank, "page 3 is shared by the pieces at lines 7, 11"])
  })
}

test "a longer poem shares if its first stanza fits, or two rows of a tall one" with scenarios {
  with_issue(() => {
    poems = poem_of("One", [18])
      + poem_of("Two", [14, 30])
      + poem_of("Three", [40])
      + poem_of("Four", [1])
    expect run_list(a4_shared + poems) == printed([
      two_sheets,
      "1 page is blank; a filler could go there",
      "page 3 is shared by the pieces at lines 7, 11",
      "page 4 is shared by the pieces at lines 11, 15",
    ])
  })
}

test "a story runs on from a shared page, and warnings come last" with scenarios {
  with_issue(() => {
    sentence = "the tram went past the canal and the rain came on again "
    write_file("issue/p1.txt", sentence.repeat(6))
    write_file("issue/p3.txt", "{sentence.repeat(2)}\n\nLove, Joanna\n")
    source = "{a4_shared}\n[contributor jo]\nbyline: j.\nname: Joanna Whitlock\n"
      + "{poem_of("One", [29])}\n[story]\ntitle: Two\nby: jo\nfile: p1.txt\n"
      + "{poem_of("Three", [24])}\n[story]\ntitle: Four\nby: jo\nfile: p3.txt\n"
    expect run_list(source) == printed([
      two_sheets,
      two_blank,
      "page 3 is shared by the pieces at lines 11, 15",
      "page 4 is shared by the pieces at lines 15, 20",
      "check p3.txt for part of the name on line 9: line 3",
    ])
  })
}

test "small pictures share a page, to the last row" with scenarios {
  with_issue(() => {
    fitting = picture_of("One", 60) + picture_of("Two", 82)
    a_row_over = picture_of("Three", 60) + picture_of("Four", 83)
    expect run_list("{a4_shared}{fitting}{a_row_over}{picture_of("Five", 1)}caption: A stamp.\n")
      == printed([
        two_sheets,
        two_blank,
        "page 3 is shared by the pieces at lines 7, 11",
        "page 5 is shared by the pieces at lines 19, 23",
      ])
    expect frames_listed() == [
      "page 3 122 mm 63 mm One",
      "page 3 122 mm 82 mm Two",
      "page 4 122 mm 63 mm Three",
      "page 5 122 mm 86 mm Four",
      "page 5 122 mm 13 mm Five",
    ]
  })
}

test "spreads, whole-page pictures and fillers keep their pages" with scenarios {
  with_issue(() => {
    fillers =
      ["Doodle", "Maze", "Badge"].map(title => picture_of(title, 20).replace("[", "[filler "))
    source = "{a4_shared}{poem_of("One", [3])}{picture_of("Two", 40).replace("[", "[spread ")}"
      + "{poem_of("Three", [3])}\n[picture]\ntitle: Four\n{poem_of("Five", [3])}"
      + "{poem_of("Six", [3])}new-page: yes\n{picture_of("Seven", 40)}{fillers.join("")}"
    expect run_list(source) == printed([
      "12 pages on 3 sheets",
      "no room for the filler at line 43",
      "page 9 is shared by the pieces at lines 26, 31",
    ])
    expect frames_listed() == [
      "across pages 4 and 5 (cut in half) 271 mm 41 mm Two",
      "page 7 122 mm 164 mm Four",
      "page 9 122 mm 41 mm Seven",
      "page 10 122 mm 22 mm Doodle",
      "page 11 122 mm 22 mm Maze",
    ]
  })
}

// Continued pieces

test "mark-continued is yes or no" with scenarios {
  with_issue(() => {
    expect run_list("{a4}mark-continued: always\n{poem_of("Quiz", [3])}")
      == refused("zine.txt:5: 'mark-continued' is 'yes' or 'no'")
  })
}

test "mark-continued: no is the same as leaving it out" with scenarios {
  with_issue(() => {
    expect run_list("{a4}mark-continued: No\n{story_of("Tram", 73)}")
      == printed([two_sheets, three_blank])
    expect rows_of_page(4)[0] == story_row(37)
    with_no = written(".made-by-zine")
    expect run_list(a4 + story_of("Tram", 73)).exit_code == 0
    expect written(".made-by-zine") == with_no
  })
}

test "a continued row takes two of a page's rows, on the sheets and in the reading copy"
    with scenarios {
  with_issue(() => {
    expect run_list(a4_marked + story_of("Tram", 73)) == printed([two_sheets, two_blank])
    expect rows_of_page(2) == ["Contents", "", "Tram {".".repeat(51)} 3"]
    expect rows_of_page(3)[..3] == ["Tram", "", story_row(1)]
    expect rows_of_page(4)[..3] == ["Tram (continued)", "", story_row(37)]
    expect rows_of_page(5) == ["Tram (continued)", "", story_row(73)]

    drawn =
      written("04-sheet-2-back.svg").split_text("<text").filter(part => part.contains("(cont"))
    expect drawn.map(part => part.contains(`font-style="italic"`)) == [true, true]
  })
}

test "a title that would make the row too wide is left out of it" with scenarios {
  with_issue(() => {
    expect run_list(a4_marked + story_of("The Night That We All Missed the Last Tram to Bury", 72))
      == printed([two_sheets, three_blank])
    expect rows_of_page(4)[..3] == ["(continued)", "", story_row(37)]
  })
}

test "a marked poem may need another page" with scenarios {
  with_issue(() => {
    expect run_list(a4_marked + poem_of("Rain", List.filled(25, 2)))
      == printed([two_sheets, two_blank])
    expect rows_of_page(5) == ["Rain (continued)", "", "verse 25, line 1", "verse 25, line 2"]
  })
}

test "the next piece's opening has to fit in the rows that a marked page has left" with scenarios {
  with_issue(() => {
    expect run_list(a4_shared_and_marked + story_of("Tram", 65) + poem_of("Quiz", [3]))
      == printed([two_sheets, three_blank, "page 4 is shared by the pieces at lines 8, 12"])
    expect run_list(a4_shared_and_marked + story_of("Tram", 66) + poem_of("Quiz", [3]))
      == printed([two_sheets, two_blank])
  })
}

test "nothing joins a marked page that its stanza has filled" with scenarios {
  with_issue(() => {
    expect run_list(a4_shared_and_marked + poem_of("One", [37]) + poem_of("Two", [3]))
      == printed([two_sheets, two_blank])
    expect rows_of_page(4)[..2] == ["One (continued)", "verse 1, line 1"]
    expect rows_of_page(5)[0] == "Two"
  })
}

test "a spread isn't marked, so it still holds two full pages" with scenarios {
  with_issue(() => {
    expect run_list(a4_marked + story_of("Tram", 74).replace("[", "[spread "))
      == printed([two_sheets, three_blank])
    expect not written("reading-copy.txt").contains("continued")
  })
}

test "a contents list of several pages isn't marked" with scenarios {
  with_issue(() => {
    expect run_list(a4_marked + poem_of("Quiz", [3]).repeat(25)).exit_code == 0
    expect rows_of_page(3)[0].starts_with("Quiz ...")
    expect not written("reading-copy.txt").contains("continued")
  })
}
