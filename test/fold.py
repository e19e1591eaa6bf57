#!/usr/bin/env python3
"""Prints the built program's SVG files on imaginary paper, then nests, folds and reads it.

Each line of text is a point with a direction, moved in three dimensions. What a reader then sees on
each page has to be what the reading copy says. Nothing here knows how pages are assigned to sheets.
"""
import os
import re
import subprocess
import xml.etree.ElementTree as tree
from collections import namedtuple
from pathlib import Path

SVG = "{http://www.w3.org/2000/svg}"
MARGIN = 1200
PAPER = {"A3": (420, 297), "A4": (297, 210), "A5": (210, 148), "Letter": (279.4, 215.9),
         "Legal": (355.6, 215.9), "Tabloid": (431.8, 279.4)}

# The sheet's centre is at the origin, y points down the page and z toward the reader. `along` is
# the sign of x in which the text runs, and `facing` the sign of z in which its ink faces.
Ink = namedtuple("Ink", "text length x y z along facing")


def turn_about_y(ink):
    return ink._replace(x=-ink.x, z=-ink.z, along=-ink.along, facing=-ink.facing)


def turn_about_x(ink):
    return ink._replace(y=-ink.y, z=-ink.z, facing=-ink.facing)


def read_side(path, paper):
    root = tree.parse(path).getroot()
    assert tuple(float(root.get(side).removesuffix("mm")) for side in ("width", "height")) == paper
    width, height = (round(100 * side) for side in paper)
    assert root.get("viewBox") == f"0 0 {width} {height}"
    for group in root.iter(SVG + "g"):
        move = re.fullmatch(r"translate\((\d+) (\d+)\)( rotate\(180\))?", group.get("transform"))
        along = -1 if move[3] else 1
        for text in group.iter(SVG + "text"):
            x = int(move[1]) + along * int(text.get("x")) - width / 2
            y = int(move[2]) + along * int(text.get("y")) - height / 2
            yield Ink(text.text, int(text.get("textLength")), x, y, 0, along, 1)


def folded_pages(files, paper, flip):
    # The copier turns the sheet over, prints the back, and we turn it front up again.
    turn_over = turn_about_y if flip == "short edge" else turn_about_x
    booklet = []
    for sheet, (front, back) in enumerate(zip(files[::2], files[1::2])):
        for ink in [*read_side(front, paper), *map(turn_over, read_side(back, paper))]:
            # Sheet 1 is on top of the pile. The left half of the pile is folded round behind.
            ink = ink._replace(z=len(files) // 2 - sheet - 0.5)
            booklet.append(ink if ink.x > 0 else turn_about_y(ink))

    for leaf in range(len(files)):
        inks = [ink for ink in booklet if ink.z == len(files) // 2 - leaf - 0.5]
        yield [ink for ink in inks if ink.facing > 0]
        yield [turn_about_y(ink) for ink in inks if ink.facing < 0]


def reading_copy(path):
    for page in re.split(r"^=+ page \d+ =+$", path.read_text(), flags=re.M)[1:]:
        yield [line.strip() for line in page.splitlines() if re.sub(r"[-+| ]|picture", "", line)]


def check(sheet, flip, poems):
    issue, out = Path("issue"), Path(f"{sheet}-{flip}-{poems}")
    issue.mkdir(exist_ok=True)
    listed = f"title: Crumbs\nback: Bye\nsheet: {sheet}\nflip: {flip}\ntype-size: 14\n"
    for poem in range(poems):
        lines = (f"poem {poem} line {line} " * (line % 5) for line in range(2 + 7 * poem))
        (issue / f"{poem}.txt").write_text("\n".join(lines))
        listed += f"[poem]\ntitle: Poem {poem}\nfile: {poem}.txt\n"
        if poem % 3 == 2:
            listed += f"[spread picture]\ntitle: Spread {poem}\ncaption: <Pride> & joy\n"
    (issue / "zine.txt").write_text(listed)
    subprocess.run([os.environ["PROGRAM"], issue, out], check=True, stdout=subprocess.DEVNULL)

    width, height = (50 * side for side in PAPER[sheet])
    pages = list(folded_pages(sorted(out.glob("*.svg")), PAPER[sheet], flip))
    expected = list(reading_copy(out / "reading-copy.txt"))
    assert len(pages) == len(expected) >= 4, out
    for number, (inks, lines) in enumerate(zip(pages, expected), 1):
        seen = [ink.text for ink in sorted(inks, key=lambda ink: ink.y)]
        assert seen == lines + [str(number)] * (1 < number < len(pages)) or seen == lines == [], \
            (out, number, seen, lines)
        edge = 0 if number % 2 else -width
        for ink in inks:
            assert ink.along == 1, (out, number, "is upside down")
            assert edge + MARGIN <= ink.x and ink.x + ink.length <= edge + width - MARGIN, (out, ink)
            assert abs(ink.y) <= height - MARGIN, (out, ink)


for sheet in PAPER:
    for flip in ("short edge", "long edge"):
        for poems in (1, 3, 4, 9):
            check(sheet, flip, poems)
