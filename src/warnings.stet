// Tells the editor which lines have part of a private name, without repeating it.
import ./privacy/excerpts { Source }
import ./privacy/search { Match }
import ./sections { list_name }

pub data Warning { name_line: Int, file: Text, lines: List<Int> }

// For each file in the order of its warnings, the lines that have a part, by the name's line.
pub type Findings { by_file: Map<Text, Map<Int, Set<Int>>> }

pub fn Findings.new() -> Findings { Findings { by_file: Map.of_pairs([(list_name, Map())]) } }

pub fn Findings.add(edit self, source: Source, parts: [Match]) {
  for part in parts {
    (file, line): (Str, Int) = match source {
      :list_line(number) => (list_name, number)
      :file(name) => (name, part.line)
    }

    @by_file.get_or_insert(file, Map()).get_or_insert(part.detail_line, Set()).add(line)
  }
}

pub fn Findings.warnings(self) -> List<Warning> {
  var warnings = List<Warning>()
  for file, by_name in @by_file {
    for name_line, lines in by_name {
      warnings.push(Warning { name_line, file, lines: lines.keys().sorted() })
    }
  }

  warnings.sort_by(warning => warning.name_line)  // This is stable, so the files keep their order.
  warnings
}

pub fn Warning.message(self) -> Text {
  noun = if @lines.size == 1 { "line" } else { "lines" }
  numbers = @lines.map(line => "{line}").join(", ")
  "check {@file} for part of the name on line {@name_line}: {noun} {numbers}"
}
