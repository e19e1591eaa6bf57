#!/usr/bin/env python3
"""Runs the built program on far more than could be stapled, and checks that nothing is lost."""
import os
import re
import subprocess
from pathlib import Path

POEMS = 2000
PICTURES = 2000
issue = Path("issue")
issue.mkdir()
(issue / "poem.txt").write_text("a line of verse\n" * 20 + "\n" + "another\n" * 30)
(issue / "paragraph.txt").write_text("the quick brown vixen " * 250_000)
(issue / "word.txt").write_text("Q" * 1_000_000)
(issue / "tabs.txt").write_text("Z\t" * 200_000)

listed = "title: Big\nsheet: A4\nflip: long edge\n"
for n in range(POEMS):
    listed += f"[contributor c{n}]\nbyline: B{n}\nname: Real Name {n}\n"
    listed += f"[poem]\ntitle: Poem {n}\nby: c{n}\nfile: poem.txt\n"
for kind, name in [("story", "paragraph"), ("story", "word"), ("poem", "tabs")]:
    listed += f"[{kind}]\ntitle: Long\nfile: {name}.txt\n"
listed += "[contributor last]\nbyline: L\nname: Another Brown\ncontact: 07700 900123\n"
name_line = len(listed.splitlines()) + 1  # This counts the two settings that go first.
listed += "[picture]\ntitle: Stamp\nheight: 1\n" * PICTURES

for sharing, marking in (("no", "no"), ("yes", "no"), ("yes", "yes")):
    (issue / "zine.txt").write_text(f"share-pages: {sharing}\nmark-continued: {marking}\n{listed}")
    printed = subprocess.check_output([os.environ["PROGRAM"], issue, "out"], text=True, timeout=120)
    part = f"for part of the name on line {name_line}"
    assert [line for line in printed.splitlines() if line.startswith("check")] == [
        f"check poem.txt {part}: lines {', '.join(map(str, range(22, 52)))}",
        f"check paragraph.txt {part}: line 1",
    ], printed
    assert ("is shared by" in printed) == (sharing == "yes")

    copy = Path("out/reading-copy.txt").read_text()
    sheets = "".join(path.read_text() for path in Path("out").glob("*.svg"))
    for text in (copy, sheets.replace(' Z"', '"')):  # A frame's path ends with a Z.
        counts = [text.count(part) for part in ("a line of verse", "vixen", "Q", "Z", "Real Name")]
        assert counts == [20 * POEMS, 250_000, 1_000_000, 200_000, 0], counts
        marked = re.findall(r"Poem (\d+) \(continued\)", text)
        assert sorted(map(int, marked)) == (list(range(POEMS)) if marking == "yes" else [])

    told = Path("out/folding.txt").read_text()
    assert copy.count("picture") == sheets.count("<path") == told.count("Stamp") == PICTURES
