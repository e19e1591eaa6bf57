#!/usr/bin/env python3
"""Runs the built program on far more than could be stapled, and checks that nothing is lost."""
import os
import re
import subprocess
from pathlib import Path

POEMS = 2000
PICTURES = 2000
issue = Path("issue")
issue.mkdir()
(issue / "poem.txt").write_text("a line of verse\n" * 20 + "\n" + "another\n" * 30)
(issue / "paragraph.txt").write_text("the quick brown vixen " * 250_000)
(issue / "word.txt").write_text("Q" * 1_000_000)
(issue / "tabs.txt").write_text("Z\t" * 200_000)
(issue / "pasted.txt").write_text(("an\xa0unbroken\xa0stoat\xa0" * 10 + "\n") * 10_000)
(issue / "gaps.txt").write_text(
    "\u2003" * 500_000 + "a gap" + "\xa0" * 500_000 + "stoat" + " \u200b" * 500_000
)
(issue / "signed.txt").write_text("अमिता" * 200_000 + "\n" + "अमिता 🅑🅡🅞🅦🅝🅘🅔 " * 20_000 + "\nअमित")

listed = "title: Big\nsheet: A4\nflip: long edge\n"
for n in range(POEMS):
    listed += f"[contributor c{n}]\nbyline: B{n}\nname: Real Name {n}\n"
    listed += f"[poem]\ntitle: Poem {n}\nby: c{n}\nfile: poem.txt\n"
stories = [("story", name) for name in ("paragraph", "word", "pasted", "signed")]
for kind, name in stories + [("poem", "tabs"), ("poem", "gaps")]:
    listed += f"[{kind}]\ntitle: Long\nfile: {name}.txt\n"
listed += "[contributor last]\nbyline: L\nname: Another Brown\ncontact: 07700 900123\n"
name_line = len(listed.splitlines()) + 1  # This counts the two settings that go first.
listed += "[contributor amita]\nbyline: अमिता\nname: अमित शर्मा\n"
listed += "[picture]\ntitle: Stamp\nheight: 1\n" * PICTURES

for sharing, marking in (("no", "no"), ("yes", "no"), ("yes", "yes")):
    (issue / "zine.txt").write_text(f"share-pages: {sharing}\nmark-continued: {marking}\n{listed}")
    printed = subprocess.check_output([os.environ["PROGRAM"], issue, "out"], text=True, timeout=120)
    part = f"for part of the name on line {name_line}"
    assert [line for line in printed.splitlines() if line.startswith("check")] == [
        f"check poem.txt {part}: lines {', '.join(map(str, range(22, 52)))}",
        f"check paragraph.txt {part}: line 1",
        f"check signed.txt for part of the name on line {name_line + 4}: lines 1, 3",
    ], printed
    assert ("is shared by" in printed) == (sharing == "yes")

    copy = Path("out/reading-copy.txt").read_text()
    sheets = "".join(path.read_text() for path in Path("out").glob("*.svg"))
    for text in (copy, sheets.replace(' Z"', '"')):  # A frame's path ends with a Z.
        counts = [text.count(part) for part in ("a line of verse", "vixen", "Q", "Z", "Real Name")]
        assert counts == [20 * POEMS, 250_000, 1_000_000, 200_000, 0], counts
        assert text.count("stoat") == 100_001
        marked = re.findall(r"Poem (\d+) \(continued\)", text)
        assert sorted(map(int, marked)) == (list(range(POEMS)) if marking == "yes" else [])

    told = Path("out/folding.txt").read_text()
    assert copy.count("picture") == sheets.count("<path") == told.count("Stamp") == PICTURES
