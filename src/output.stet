// Saves an edition as a whole folder, so that no sheet of an earlier one can be printed with it.
import codec
import file_trees
import io
import sha256
import system
import ./edition { File }

// This file has a checksum for each of the others, to tell them from the editor's own work.
const record_name = ".made-by-zine"

// A file manager leaves these in a folder that it has shown.
const litter: List<Text> = [".DS_Store", "Thumbs.db"]

// The folder has a file that this program didn't write, or that has been changed since.
pub data NotOurs { name: Text }

pub fn save(folder: Path, files: [File]) {
  claim before file_trees.save_tree_with(replaced, _, _) { check_is_ours(replaced) returned _ }

  check_is_ours(folder)
  options = system.TreeOptions {
    max_total_bytes: Size.largest(),
    max_entries: Size.largest(),
    mode: 0o666,
    replace_target: true,
  }

  file_trees.save_tree_with(folder, options, (edit tree) => {
    for file in files { tree.add_file(file.name, add => add(file.contents)) }
    record = files.map(file => record_line(file.name, file.contents) + "\n").join("")
    tree.add_file(record_name, add => add(record))
  })
}

fn check_is_ours(folder: Path) {
  record = read_record(folder)
  check_files(folder, record) catch e {
    // If another run has just replaced the folder, its files weren't expected to match.
    if read_record(folder) != record { fail io.error(folder, :busy) }
    fail e
  }
}

fn read_record(folder: Path) -> Text {
  io.read_text("{folder}/{record_name}") catch io.Error { reason: :missing, .. } { "" }
}

fn check_files(folder: Path, record: Str) {
  entries = io.list(folder) catch io.Error { reason: :missing, .. } { return }
  recorded = Set.of(record.lines().map(line => "{line}"))
  for entry in entries {
    name = entry.name
    is_ours = entry.stat.kind == :file
      and (name == record_name
        or litter.has(name)
        or recorded.has(record_line(name, io.read("{folder}/{name}"))))
    if not is_ours { fail NotOurs { name } }
  }
}

fn record_line(name: Str, contents: [u8]) -> Text { "{codec.hex(sha256.sha256(contents))}  {name}" }
