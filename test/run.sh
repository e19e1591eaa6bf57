#!/bin/sh
# Tests the output and exit codes of the built program, $PROGRAM. It runs in an empty folder.
set -eu

# Runs a command, saves what it prints in the files out and err, and checks its exit code.
expect_exit() {
  expected_code=$1
  shift
  code=0
  "$@" > out 2> err || code=$?
  if [ "$code" != "$expected_code" ]; then
    echo "$*: expected exit code $expected_code, but got $code: $(cat err)"
    exit 1
  fi
}

expect_text() {
  grep -qF -- "$2" "$1" || { echo "expected '$2' in $1, but got: $(cat "$1")"; exit 1; }
}

mkdir issue
printf 'title: Crumbs\nsheet: A4\nflip: long edge\n[poem]\ntitle: Rain\nfile: rain.txt\n' > issue/zine.txt

expect_exit 1 "$PROGRAM" issue print
expect_text err 'zine.txt:6: issue/rain.txt: no such file or folder'

echo 'It rains' > issue/rain.txt
expect_exit 0 "$PROGRAM" issue print
expect_text out '4 pages on 1 sheet'
expect_text print/reading-copy.txt 'It rains'

expect_exit 2 "$PROGRAM" missing print
expect_text err 'no such file or folder'

# The README's example.
expect_exit 0 "$PROGRAM" "$(dirname "$0")/../example" print
diff - out <<'END'
12 pages on 3 sheets
1 page is blank; a filler could go there
page 4 is shared by the pieces at lines 24, 29
page 8 is shared by the pieces at lines 40, 45
END
expect_text print/reading-copy.txt 'Things the Rain Knows (continued)'
expect_text print/folding.txt 'across pages 6 and 7'
expect_text print/folding.txt '123 mm   40 mm  The Borrowed Hat'
if grep -E 'Okafor|Whitlock|Marlowe|example\.org' print/*; then exit 1; fi
