// These tests run the real main on a simulated machine.
import tasks
import server/scenarios { CommandResult, read_file, run_command, write_file }

// The pages have 15 columns and 9 rows.
const list = """
  title: Crumbs
  sheet: A5
  flip: short edge
  type-size: 24

  [contributor sam]
  name: Samira Okafor
  contact: samira@example.org
  byline: Tempest

  [poem]
  title: Rain
  by: sam
  file: poems/rain.txt
  """

const rain = "It rains\n  on Canal St\n\nagain\n"
const spread = "\n[spread picture]\ntitle: Pride\ncaption: August"

fn with_issue(scene: fn()) {
  files = [("issue/zine.txt", list), ("issue/poems/rain.txt", rain)]
  scenarios.run(main, autostart: false, files: files.map(x => (x.0, x.1.bytes)), scene)
}

fn written(name: Str) -> Text { read_file("out/{name}") else panic("{name} wasn't written") }

test "the reading copy has every page in order" with scenarios {
  with_issue(() => {
    write_file("issue/zine.txt", list + spread)
    expect run_command("issue out").exit_code == 0
    expect written("reading-copy.txt") == """
      === page 1 ====




          Crumbs

      === page 2 ====

      Contents

      Rain ........ 3
      Tempest

      Pride ....... 4

      === page 3 ====

      Rain
      Tempest

      It rains
        on Canal St

      again

      === page 4 ====

      Pride

      +--------------
      |
      |   picture
      |
      +--------------

      August

      === page 5 ====



      --------------+
                    |
          picture   |
                    |
      --------------+

      === page 6 ====

      === page 7 ====

      === page 8 ====

      """
  })
}

test "a contribution can't add markup to a sheet" with scenarios {
  with_issue(() => {
    write_file("issue/poems/rain.txt", "</text> <3 & co")
    expect run_command("issue out").exit_code == 0
    expect written("02-sheet-1-back.svg").contains(">&lt;/text&gt; &lt;3 &amp; co</text>")
  })
}

test "the summary tells of blank pages and spare fillers" with scenarios {
  with_issue(() => {
    write_file("issue/zine.txt", list + spread)
    expect run_command("issue out").stdout
      == "8 pages on 2 sheets\n2 pages are blank; a filler could go there\n"
    write_file("issue/zine.txt", "{list}\n[filler picture]")
    expect run_command("issue out").stdout
      == "4 pages on 1 sheet\nno room for the filler at line 15\n"
  })
}

test "a mistake is reported with its line, and nothing is written" with scenarios {
  with_issue(() => {
    (file, message) = each(
      ("poems/snow.txt", "issue/poems/snow.txt: no such file or folder"),
      ("../secret", "'file' has to be inside the issue's folder, as in poems/rain.txt"),
    )
    write_file("issue/zine.txt", list.replace("poems/rain.txt", file))
    expect run_command("issue out")
      == CommandResult { exit_code: 1, stderr: "zine: zine.txt:14: {message}\n" }
    expect read_file("out/reading-copy.txt") is none
  })
}

test "a missing list, and help" with scenarios {
  with_issue(() => {
    expect run_command("nowhere out")
      == CommandResult { exit_code: 2, stderr: "zine: nowhere/zine.txt: no such file or folder\n" }
    expect run_command("--help").stdout.contains("ISSUE OUT")
  })
}

fn make(source: Str, contribution: Str) -> Int {
  parsed = zine.parse(source, _ => "{contribution}") catch _ { return 0 }
  laid_out = magazine.lay_out(parsed) catch _ { return 0 }
  edition.files(laid_out, parsed.printing).size
}

test "any text, anywhere in the list or a piece, is printed or refused" (at: u16, text: Text) {
  source = list + spread
  cut = Int(at) % source.size
  _ = tasks.isolated(
    limits: tasks.Limits { cpu: :total(1s), memory: 1 << 28 },
    () => make("{source[..cut]}{text}{source[cut..]}", rain) + make(source, text),
  )
}
