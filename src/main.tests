// The summary, the exit codes and the care of OUT. The other tests of the whole command are in
// end_to_end/.
import tasks
import server/scenarios {
  CommandResult, check_all_or_nothing, check_concurrent, read_file, run_command, write_file,
}
import ./end_to_end/helpers {
  all_written, list, one_sheet, printed, rain, refused, run_list, spread, two_blank, two_sheets,
  with_issue, written,
}

// Leaves a two-sheet edition in out/, and a list that now makes one sheet.
fn withdraw_a_spread() {
  expect run_list(list + spread).exit_code == 0
  write_file("issue/zine.txt", list)
}

test "the summary tells of blank pages and spare fillers" with scenarios {
  with_issue(() => {
    expect run_list(list + spread) == printed([two_sheets, two_blank])
    expect run_list("{list}\n[filler picture]")
      == printed([one_sheet, "no room for the filler at line 15"])
  })
}

test "a missing list, and help" with scenarios {
  with_issue(() => {
    expect run_command("issue/poems out") == CommandResult {
      exit_code: 2,
      stderr: "zine: issue/poems/zine.txt: no such file or folder\n",
    }

    expect run_command("issue").exit_code == 2
    expect run_command("--help").stdout.contains("ISSUE OUT")
  })
}

test "a mistake is reported with its line, and nothing is written" with scenarios {
  with_issue(() => {
    (file, message) = each(
      ("poems/snow.txt", "issue/poems/snow.txt: no such file or folder"),
      ("../secret", "'file' has to be inside the issue's folder, as in poems/rain.txt"),
    )
    expect run_list(list.replace("poems/rain.txt", file)) == refused("zine.txt:14: {message}")
    expect read_file("out/reading-copy.txt") is none
  })
}

test "a zine that can't be laid out is refused, and the last edition stays" with scenarios {
  with_issue(() => {
    expect run_command("issue out").exit_code == 0
    before = all_written()
    write_file("issue/long.txt", "la\n".repeat(30))
    (source, message) = each(
      (
        "{list}\n[spread poem]\ntitle: La\nfile: long.txt",
        "zine.txt:15: a spread has two pages, but this one needs 4",
      ),
      ("back: {"word ".repeat(40)}\n{list}", "zine.txt: 'back' doesn't fit on the back cover"),
    )
    expect run_list(source) == refused(message)
    expect all_written() == before
  })
}

test "any text, anywhere in the list or a piece, is printed or refused" (at: u16, text: Text) {
  source = list + spread
  cut = Int(at) % source.size
  tasks.isolated(limits: tasks.Limits { cpu: :total(1s), memory: 1 << 28 }, () => {
    _ = edition.made("{source[..cut]}{text}{source[cut..]}", rain) catch _ {}
    _ = edition.made(source, text) catch _ {}
  })
}

test "a shorter edition leaves no sheet of the last one" with scenarios {
  with_issue(() => {
    withdraw_a_spread()
    write_file("out/.DS_Store", "x")
    expect run_command("issue out").exit_code == 0
    expect read_file("out/03-sheet-2-front.svg") is none
  })
}

test "a file that the editor added or changed is never lost" with scenarios {
  with_issue(() => {
    withdraw_a_spread()
    name = each("notes.txt", "01-sheet-1-front.svg", "art/cover.png")
    write_file("out/{name}", "mine")
    result = run_command("issue out")
    expect result.exit_code == 3 and result.stderr.contains("has {name.cut('/').0}, which")
    expect written(name) == "mine"
  })
}

test "a folder of the editor's own, with no edition in it, isn't replaced" with scenarios {
  with_issue(() => {
    write_file("out/notes.txt", "Buy staples.\n")
    result = run_command("issue out")
    expect result.exit_code == 3 and result.stdout == "" and result.stderr.contains("notes.txt")
    expect written("notes.txt") == "Buy staples.\n"
  })
}

test "the issue's own folder can't be the output" with scenarios {
  with_issue(() => {
    expect run_command("issue {each("issue", "issue/poems", "issue/zine.txt", ".")}").exit_code == 3
    expect read_file("issue/zine.txt") == list and read_file("issue/poems/rain.txt") == rain
  })
}

test "an output folder that can't be made is named" with scenarios {
  with_issue(() => {
    expect run_command("issue no/out") == CommandResult {
      exit_code: 3,
      stderr: "zine: can't write no/out: no such file or folder\n",
    }
  })
}

test "whatever fails, the output is the old edition or the new one" with scenarios {
  with_issue(() => {
    withdraw_a_spread()
    check_all_or_nothing("issue out")
  })
}

test "two runs at once act as if one ran after the other" with scenarios {
  with_issue(() => {
    withdraw_a_spread()
    check_concurrent("issue out", "issue out", busy: ["busy"])
  })
}
