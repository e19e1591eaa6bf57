// These tests run the real main on a simulated machine.
import tasks
import server/scenarios {
  CommandResult, check_all_or_nothing, check_concurrent, read_file, run_command, write_file,
}
import ./end_to_end/helpers {
  all_written, frames_listed, list, one_sheet, printed, rain, refused, run_list, spread, two_blank,
  two_sheets, with_issue, written,
}

test "the reading copy has every page in order" with scenarios {
  with_issue(() => {
    expect run_list(list + spread).exit_code == 0
    expect written("reading-copy.txt") == """
      === page 1 ====




          Crumbs

      === page 2 ====

      Contents

      Rain ........ 3
      Tempest

      Pride ....... 4

      === page 3 ====

      Rain
      Tempest

      It rains
        on Canal St

      again

      === page 4 ====

      Pride

      +--------------
      |
      |   picture
      |
      +--------------

      August

      === page 5 ====



      --------------+
                    |
          picture   |
                    |
      --------------+

      === page 6 ====

      === page 7 ====

      === page 8 ====

      """
  })
}

test "the instructions for two sheets, with spreads in and off the middle" with scenarios {
  with_issue(() => {
    expect run_list(list.replace("short", "long") + spread + spread).exit_code == 0
    expect written("folding.txt") == """
      How to make one copy: 8 pages on 2 sheets of A5

      1. Print the files below in order, landscape, at 100% (not "fit to page"). Set
         the copier to two-sided, flipping on the long edge. The backs are meant to
         look upside down on screen.

      2. Try sheet 1 first. Page 2 should be behind the front cover, the same way up.
         If it isn't, change 'flip' in zine.txt, and make the sheets again.

      3. Trim each picture to its frame, as listed below. Paste the pictures into the
         frames on one printed set, the same way up as the page numbers, and copy
         that set.

      4. Lay sheet 1 down with the covers underneath, and page 2 upright on the left.

      5. Lay sheet 2 on top, back upward and with the text upright. You should now be
         looking at pages 4 and 5.

      6. Fold the left half over onto the right, so that the front cover is on top.

      7. Open it at pages 4 and 5, and staple twice through the fold from outside.

      8. Leaf through it, and check it against reading-copy.txt.

      The frames, in reading order:

      Where                                 Width  Height  Picture
      across pages 4 and 5 (in one piece)  181 mm   54 mm  Pride
      across pages 6 and 7 (cut in half)   181 mm   54 mm  Pride

      The files, in printing order:

      File                  Left page  Right page
      01-sheet-1-front.svg          8           1
      02-sheet-1-back.svg           7           2  upside down
      03-sheet-2-front.svg          6           3
      04-sheet-2-back.svg           5           4  upside down

      """
  })
}

test "the instructions give each frame's page and size, and any picture's title" with scenarios {
  with_issue(() => {
    short = "[spread poem]\ntitle: Again\nfile: poems/rain.txt"
    expect run_list("{list}\n[picture]\ntitle: Urn\n{short}\n[filler picture]").exit_code == 0
    expect frames_listed() == ["page 4 76 mm 76 mm Urn", "page 5 76 mm 98 mm", "page 7 76 mm 98 mm"]
  })
}

test "a single sheet of text needs no paste and no staples" with scenarios {
  with_issue(() => {
    expect run_command("issue out").exit_code == 0
    steps = written("folding.txt")
    expect steps.contains("short edge") and steps.contains("4. Fold")
    expect not ["Paste", "frame", "staple", "upside down"].any(word => steps.contains(word))
  })
}

test "a contribution can't add markup to a sheet" with scenarios {
  with_issue(() => {
    write_file("issue/poems/rain.txt", "</text> <3 & co")
    expect run_command("issue out").exit_code == 0
    expect written("02-sheet-1-back.svg").contains(">&lt;/text&gt; &lt;3 &amp; co</text>")
  })
}

test "a line of verse asks for its own spacing to be kept" with scenarios {
  with_issue(() => {
    write_file("issue/poems/rain.txt", "you          me")
    expect run_command("issue out").exit_code == 0
    line = written("02-sheet-1-back.svg")
      .split_text("<text")
      .first_where(part => part.contains(">you          me<"))
    expect line?.contains(`xml:space="preserve"`) == true
  })
}

test "the summary tells of blank pages and spare fillers" with scenarios {
  with_issue(() => {
    expect run_list(list + spread) == printed([two_sheets, two_blank])
    expect run_list("{list}\n[filler picture]")
      == printed([one_sheet, "no room for the filler at line 15"])
  })
}

test "a mistake is reported with its line, and nothing is written" with scenarios {
  with_issue(() => {
    (file, message) = each(
      ("poems/snow.txt", "issue/poems/snow.txt: no such file or folder"),
      ("../secret", "'file' has to be inside the issue's folder, as in poems/rain.txt"),
    )
    expect run_list(list.replace("poems/rain.txt", file)) == refused("zine.txt:14: {message}")
    expect read_file("out/reading-copy.txt") is none
  })
}

test "a zine that can't be laid out is refused, and the last edition stays" with scenarios {
  with_issue(() => {
    expect run_command("issue out").exit_code == 0
    before = all_written()
    write_file("issue/long.txt", "la\n".repeat(30))
    (source, message) = each(
      (
        "{list}\n[spread poem]\ntitle: La\nfile: long.txt",
        "zine.txt:15: a spread has two pages, but this one needs 4",
      ),
      ("back: {"word ".repeat(40)}\n{list}", "zine.txt: 'back' doesn't fit on the back cover"),
    )
    expect run_list(source) == refused(message)
    expect all_written() == before
  })
}

test "a missing list, and help" with scenarios {
  with_issue(() => {
    expect run_command("issue/poems out") == CommandResult {
      exit_code: 2,
      stderr: "zine: issue/poems/zine.txt: no such file or folder\n",
    }

    expect run_command("issue").exit_code == 2
    expect run_command("--help").stdout.contains("ISSUE OUT")
  })
}

// Leaves a two-sheet edition in out/, and a list that now makes one sheet.
fn withdraw_a_spread() {
  expect run_list(list + spread).exit_code == 0
  write_file("issue/zine.txt", list)
}

test "a shorter edition leaves no sheet of the last one" with scenarios {
  with_issue(() => {
    withdraw_a_spread()
    write_file("out/.DS_Store", "x")
    expect run_command("issue out").exit_code == 0
    expect read_file("out/03-sheet-2-front.svg") is none
  })
}

test "a file that the editor added or changed is never lost" with scenarios {
  with_issue(() => {
    withdraw_a_spread()
    name = each("notes.txt", "01-sheet-1-front.svg", "art/cover.png")
    write_file("out/{name}", "mine")
    result = run_command("issue out")
    expect result.exit_code == 3 and result.stderr.contains("has {name.cut('/').0}, which")
    expect written(name) == "mine"
  })
}

test "the issue's own folder can't be the output" with scenarios {
  with_issue(() => {
    expect run_command("issue {each("issue", "issue/poems", "issue/zine.txt", ".")}").exit_code == 3
    expect read_file("issue/zine.txt") == list and read_file("issue/poems/rain.txt") == rain
  })
}

test "an output folder that can't be made is named" with scenarios {
  with_issue(() => {
    expect run_command("issue no/out") == CommandResult {
      exit_code: 3,
      stderr: "zine: can't write no/out: no such file or folder\n",
    }
  })
}

test "whatever fails, the output is the old edition or the new one" with scenarios {
  with_issue(() => {
    withdraw_a_spread()
    check_all_or_nothing("issue out")
  })
}

test "two runs at once act as if one ran after the other" with scenarios {
  with_issue(() => {
    withdraw_a_spread()
    check_concurrent("issue out", "issue out", busy: ["busy"])
  })
}

test "any text, anywhere in the list or a piece, is printed or refused" (at: u16, text: Text) {
  source = list + spread
  cut = Int(at) % source.size
  tasks.isolated(limits: tasks.Limits { cpu: :total(1s), memory: 1 << 28 }, () => {
    _ = edition.made("{source[..cut]}{text}{source[cut..]}", rain) catch _ {}
    _ = edition.made(source, text) catch _ {}
  })
}
