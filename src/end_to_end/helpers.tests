// Helpers for the tests that run the real main on a simulated machine.
import server/scenarios { CommandResult, read_file, run_command, write_file }
import ../main

// The pages have 15 columns and 9 rows.
pub const list = """
  title: Crumbs
  sheet: A5
  flip: short edge
  type-size: 24

  [contributor sam]
  name: Samira Okafor
  contact: samira@example.org
  byline: Tempest

  [poem]
  title: Rain
  by: sam
  file: poems/rain.txt
  """

pub const rain = "It rains\n  on Canal St\n\nagain\n"
pub const spread = "\n[spread picture]\ntitle: Pride\ncaption: August"

// The pages have 58 columns and 38 rows, and the next line of the list is line 5.
pub const a4 = "title: Crumbs\nsheet: A4\nflip: short edge\ntype-size: 10\n"

pub const one_sheet = "4 pages on 1 sheet"
pub const two_sheets = "8 pages on 2 sheets"
pub const two_blank = "2 pages are blank; a filler could go there"
pub const three_blank = "3 pages are blank; a filler could go there"

pub fn with_issue(scene: fn()) {
  files = [("issue/zine.txt", list), ("issue/poems/rain.txt", rain)]
  scenarios.run(main.main, autostart: false, files: files.map(x => (x.0, x.1.bytes)), scene)
}

pub fn run_list(source: Str) -> CommandResult {
  write_file("issue/zine.txt", source)
  run_command("issue out")
}

// Runs on a list whose line 4 is `[contributor sam]`, and whose line 5 is the first of `rest`.
pub fn run_with_sam(rest: Str, story: Str) -> CommandResult {
  write_file("issue/s.txt", story)
  run_list("title: Crumbs\nsheet: A4\nflip: short edge\n[contributor sam]\n{rest}")
}

pub const sams_story = "[story]\ntitle: One\nby: sam\nfile: s.txt\n"

pub fn printed(lines: [Str]) -> CommandResult {
  CommandResult { exit_code: 0, stdout: "{lines.join("\n")}\n" }
}

pub fn refused(message: Str) -> CommandResult {
  CommandResult { exit_code: 1, stderr: "zine: {message}\n" }
}

// The refusal of `sams_story`, when that follows a byline and one detail.
pub fn refused_story(line: Int, detail: Int) -> CommandResult {
  refused(
    "zine.txt:7: s.txt, line {line}: this text would print the private detail on line {detail}"
  )
}

pub fn warnings_in(result: CommandResult) -> List<Text> {
  expect result.exit_code == 0 and result.stderr == ""
  result.stdout.lines().filter(line => line.starts_with("check ")).map(line => "{line}")
}

pub fn written(name: Str) -> Text { read_file("out/{name}") else panic("{name} wasn't written") }

pub fn all_written() -> List<Text> {
  ["reading-copy.txt", "folding.txt", "01-sheet-1-front.svg", "02-sheet-1-back.svg"].map(
    name => written(name)
  )
}

pub fn rows_of_page(number: Int) -> List<Text> {
  written("reading-copy.txt")
    .split_text("\n\n=")
    .list()[number - 1]
    .lines()
    .map(row => "{row}")
    .split_off(2)
}

pub fn frames_listed() -> List<Text> {
  steps = written("folding.txt")
  listed = steps.cut_text("in reading order:\n\n").1 else panic("no frames are listed")
  listed.cut_text("\n\n").0.lines()[1..].map(line => line.words().list().join(" "))
}
