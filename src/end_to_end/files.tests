// What the reading copy, the instructions and the sheets say.
import server/scenarios { run_command, write_file }
import ./helpers { frames_listed, list, run_list, spread, with_issue, written }

test "the reading copy has every page in order" with scenarios {
  with_issue(() => {
    expect run_list(list + spread).exit_code == 0
    expect written("reading-copy.txt") == """
      === page 1 ====




          Crumbs

      === page 2 ====

      Contents

      Rain ........ 3
      Tempest

      Pride ....... 4

      === page 3 ====

      Rain
      Tempest

      It rains
        on Canal St

      again

      === page 4 ====

      Pride

      +--------------
      |
      |   picture
      |
      +--------------

      August

      === page 5 ====



      --------------+
                    |
          picture   |
                    |
      --------------+

      === page 6 ====

      === page 7 ====

      === page 8 ====

      """
  })
}

test "the instructions for two sheets, with spreads in and off the middle" with scenarios {
  with_issue(() => {
    expect run_list(list.replace("short", "long") + spread + spread).exit_code == 0
    expect written("folding.txt") == """
      How to make one copy: 8 pages on 2 sheets of A5

      1. Print the files below in order, landscape, at 100% (not "fit to page"). Set
         the copier to two-sided, flipping on the long edge. The backs are meant to
         look upside down on screen.

      2. Try sheet 1 first. Page 2 should be behind the front cover, the same way up.
         If it isn't, change 'flip' in zine.txt, and make the sheets again.

      3. Trim each picture to its frame, as listed below. Paste the pictures into the
         frames on one printed set, the same way up as the page numbers, and copy
         that set.

      4. Lay sheet 1 down with the covers underneath, and page 2 upright on the left.

      5. Lay sheet 2 on top, back upward and with the text upright. You should now be
         looking at pages 4 and 5.

      6. Fold the left half over onto the right, so that the front cover is on top.

      7. Open it at pages 4 and 5, and staple twice through the fold from outside.

      8. Leaf through it, and check it against reading-copy.txt.

      The frames, in reading order:

      Where                                 Width  Height  Picture
      across pages 4 and 5 (in one piece)  181 mm   54 mm  Pride
      across pages 6 and 7 (cut in half)   181 mm   54 mm  Pride

      The files, in printing order:

      File                  Left page  Right page
      01-sheet-1-front.svg          8           1
      02-sheet-1-back.svg           7           2  upside down
      03-sheet-2-front.svg          6           3
      04-sheet-2-back.svg           5           4  upside down

      """
  })
}

test "the instructions give each frame's page and size, and any picture's title" with scenarios {
  with_issue(() => {
    short = "[spread poem]\ntitle: Again\nfile: poems/rain.txt"
    expect run_list("{list}\n[picture]\ntitle: Urn\n{short}\n[filler picture]").exit_code == 0
    expect frames_listed() == ["page 4 76 mm 76 mm Urn", "page 5 76 mm 98 mm", "page 7 76 mm 98 mm"]
  })
}

test "a single sheet of text needs no paste and no staples" with scenarios {
  with_issue(() => {
    expect run_command("issue out").exit_code == 0
    steps = written("folding.txt")
    expect steps.contains("short edge") and steps.contains("4. Fold")
    expect not ["Paste", "frame", "staple", "upside down"].any(word => steps.contains(word))
  })
}

test "a contribution can't add markup to a sheet" with scenarios {
  with_issue(() => {
    write_file("issue/poems/rain.txt", "</text> <3 & co")
    expect run_command("issue out").exit_code == 0
    expect written("02-sheet-1-back.svg").contains(">&lt;/text&gt; &lt;3 &amp; co</text>")
  })
}

test "a line of verse asks for its own spacing to be kept" with scenarios {
  with_issue(() => {
    write_file("issue/poems/rain.txt", "you          me")
    expect run_command("issue out").exit_code == 0
    line = written("02-sheet-1-back.svg")
      .split_text("<text")
      .first_where(part => part.contains(">you          me<"))
    expect line?.contains(`xml:space="preserve"`) == true
  })
}
