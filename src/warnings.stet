// Tells the editor which lines have part of a private name, without repeating it.
import ./privacy/search { Match }
import ./sections { Section, list_name }

pub data Warning { name_line: Int, file: Text, lines: List<Int> }

// For each file in the order of its warnings, the lines that have a part, by the name's line.
pub type Findings { by_file: Map<Text, Map<Int, Set<Int>>> }

pub fn Findings.new() -> Findings { Findings { by_file: Map.of_pairs([(list_name, Map())]) } }

// Adds the parts that were found in the value of one of the section's keys.
pub fn Findings.add_field(edit self, section: Section, key: Str, parts: [Match]) {
  for part in parts {
    @add(list_name, part.detail_line, section.required(key).line)
  }
}

pub fn Findings.add_file(edit self, file: Str, parts: [Match]) {
  for part in parts { @add(file, part.detail_line, part.line) }
}

fn Findings.add(edit self, file: Str, name_line: Int, line: Int) {
  @by_file.get_or_insert(file, Map()).get_or_insert(name_line, Set()).add(line)
}

pub fn Findings.warnings(self) -> List<Warning> {
  var warnings = List<Warning>()
  for file, by_name in @by_file {
    for name_line, lines in by_name {
      warnings.push(Warning { name_line, file, lines: lines.keys().sorted() })
    }
  }

  warnings.sort_by(warning => warning.name_line)  // This is stable, so the files keep their order.
  warnings
}

pub fn Warning.message(self) -> Text {
  noun = if @lines.size == 1 { "line" } else { "lines" }
  numbers = @lines.map(line => "{line}").join(", ")
  "check {@file} for part of the name on line {@name_line}: {noun} {numbers}"
}
