// zine ISSUE OUT
//
// Reads the editor's list from ISSUE/zine.txt, and writes an edition of the zine to the folder OUT.
import cli
import error
import io
import system
import ./contributors
import ./edition
import ./magazine { Magazine }
import ./output
import ./sections { Field, Problem, list_name }
import ./zine

// Lays out a zine on sheets that are ready to print, fold and staple.
data Options {
  issue: cli.File,  // the folder that holds zine.txt and the contributions
  out: cli.File,    // the folder to write, in place of any earlier edition
}

Options is cli.Cli { issue as "ISSUE", out as "OUT" }

// What's saved is the edition of the list that was read, laid out and imposed with its own
// settings. So the claims of `parse`, `lay_out` and `files` are about the files in OUT.
claim before output.save(_, saved) {
  last zine.parse(_, _) returned parsed
    and last magazine.lay_out(given) returned laid_out
    and identical(given, parsed.zine)
    and saved == edition.files(laid_out, parsed.zine.printing)
}

// Nothing else writes, so no file is replaced without the check in `output.save`.
claim never uses files except [files.read, output.save]

type Failure = bad_list(Problem) | read_failed(Text) | write_failed(Text)

fn read_contribution(issue: Path, file: Field) -> Text {
  path = issue.inside(file.value)
    else fail file.problem("'file' has to be inside the issue's folder, as in poems/rain.txt")
  io.read_text(path) catch e { fail file.problem(e.unquoted()) }
}

fn summary(laid_out: Magazine) -> Text {
  var text = "{laid_out.pages.size} pages on {laid_out.sheets().with_noun("sheet", "sheets")}"
  if laid_out.blank_pages > 0 {
    text.add(
      "\n{laid_out.blank_pages.with_noun("page is", "pages are")} blank; a filler could go there"
    )
  }

  for filler in laid_out.unused_fillers {
    text.add("\nno room for the filler at line {filler.line}")
  }

  for page in laid_out.shared_pages {
    lines = page.lines.map(line => "{line}").join(", ")
    text.add("\npage {page.number} is shared by the pieces at lines {lines}")
  }

  text
}

fn run(issue: Path, out: Path) {
  source = io.read_text("{issue}/{list_name}") catch e { fail Failure.read_failed(e.unquoted()) }
  parsed = zine.parse(source, file => read_contribution(issue, file)) catch problem {
    fail Failure.bad_list(contributors.restore_if_public(problem, source))
  }

  laid_out = magazine.lay_out(parsed.zine) catch problem { fail Failure.bad_list(problem) }
  output.save(out, edition.files(laid_out, parsed.zine.printing)) catch e {
    fail Failure.write_failed(match e {
      output.NotOurs(file) =>
        "the output folder has {file.name}, which is new or has been changed; "
          + "move it, or choose another folder"
      io.Error(reason) => reason.unquoted()
      error.Error(reason) => "can't write {out}: {reason}"
    })
  }

  Console.print(summary(laid_out))
  for warning in parsed.warnings { Console.print(warning.message()) }
}

fn report_error(exit_code: u8, message: Str) -> u8 {
  io.report(exit_code, "zine: {system.unquoted_line(message)}")
}

fn main() -> u8 {
  options = cli.read<Options>("zine") catch e { return cli.report(e) }
  run(options.issue.path(), options.out.path()) catch failure {
    return match failure {
      :bad_list(problem) => {
        place = if problem.line is some(line) { "{list_name}:{line}" } else { "{list_name}" }
        report_error(1, "{place}: {problem.message}")
      }
      :read_failed(message) => report_error(2, message)
      :write_failed(message) => report_error(3, message)
    }
  }

  0
}
