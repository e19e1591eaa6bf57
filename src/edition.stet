// The files that make up one edition of the zine.
import ./magazine { Magazine }
import ./reading

pub data File { name: Text, contents: Text }

pub fn files(magazine: Magazine) -> List<File> {
  [File { name: "reading-copy.txt", contents: reading.text(magazine) }]
}
