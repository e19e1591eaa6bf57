#!/usr/bin/env python3
"""Prints the built program's SVG files on imaginary paper, then nests, folds and reads it.

Each line of text and each edge of a frame is a pair of points, moved in three dimensions. What a
reader then sees on each page has to be what the reading copy says, in the same row and column.
Nothing here knows how pages are assigned to sheets.
"""
import math
import os
import re
import subprocess
import xml.etree.ElementTree as tree
from collections import namedtuple
from pathlib import Path

SVG = "{http://www.w3.org/2000/svg}"
SPACE = "{http://www.w3.org/XML/1998/namespace}space"
MARGIN = 1200
PAPER = {"A3": (420, 297), "A4": (297, 210), "A5": (210, 148), "Letter": (279.4, 215.9),
         "Legal": (355.6, 215.9), "Tabloid": (431.8, 279.4)}

# The 14-point type is 0.6 em wide, on rows that are 1.3 em apart.
EM = 14 * 2540 // 72
COLUMN, ROW = math.ceil(0.6 * EM), int(1.3 * EM)

# Ink runs from (x, y) to (end_x, end_y), and a ruled line has no text. The sheet's centre is at the
# origin, y points down the page and z toward the reader. `facing` is the sign of z that it faces.
Ink = namedtuple("Ink", "text size x y end_x end_y z facing")


def turn_about_y(ink):
    return ink._replace(x=-ink.x, end_x=-ink.end_x, z=-ink.z, facing=-ink.facing)


def turn_about_x(ink):
    return ink._replace(y=-ink.y, end_y=-ink.end_y, z=-ink.z, facing=-ink.facing)


def corners(shape):
    if shape.tag == SVG + "rect":
        x, y, width, height = (int(shape.get(name)) for name in ("x", "y", "width", "height"))
        return [(x, y), (x + width, y), (x + width, y + height), (x, y + height), (x, y)]

    path = re.fullmatch(r"M(\d+) (\d+)((?: [HV]\d+)+)( Z)?", shape.get("d"))
    points = [(int(path[1]), int(path[2]))]
    for step in path[3].split():
        x, y = points[-1]
        points.append((int(step[1:]), y) if step[0] == "H" else (x, int(step[1:])))
    return points + points[:1] * bool(path[4])


def marks(shape):
    if shape.tag == SVG + "text":
        assert shape.get(SPACE) == "preserve", (shape.text, "may lose its spacing in a browser")
        x, y, length = (int(shape.get(name)) for name in ("x", "y", "textLength"))
        return [(shape.text, int(shape.get("font-size")), (x, y), (x + length, y))]

    assert (shape.get("fill"), shape.get("stroke")) == ("none", "black"), shape.attrib
    assert int(shape.get("stroke-width")) >= 10, "a copier would lose a finer line"
    points = corners(shape)
    return [(None, None, start, end) for start, end in zip(points, points[1:])]


def read_side(path, paper):
    root = tree.parse(path).getroot()
    assert tuple(float(root.get(side).removesuffix("mm")) for side in ("width", "height")) == paper
    width, height = (round(100 * side) for side in paper)
    assert root.get("viewBox") == f"0 0 {width} {height}"
    assert root.get(SPACE) == "preserve"
    assert [child.tag.removeprefix(SVG) for child in root] == ["rect", "g", "g"]
    for group in root.iter(SVG + "g"):
        move = re.fullmatch(r"translate\((\d+) (\d+)\)( rotate\(180\))?", group.get("transform"))
        along = -1 if move[3] else 1

        def on_sheet(x, y):
            return int(move[1]) + along * x - width / 2, int(move[2]) + along * y - height / 2

        for shape in group:
            for text, size, start, end in marks(shape):
                yield Ink(text, size, *on_sheet(*start), *on_sheet(*end), 0, 1)


def folded_pages(files, paper, flip):
    # The copier turns the sheet over, prints the back, and we turn it front up again.
    turn_over = turn_about_y if flip == "short edge" else turn_about_x
    booklet = []
    for sheet, (front, back) in enumerate(zip(files[::2], files[1::2])):
        for ink in [*read_side(front, paper), *map(turn_over, read_side(back, paper))]:
            # Sheet 1 is on top of the pile. The left half of the pile is folded round behind.
            ink = ink._replace(z=len(files) // 2 - sheet - 0.5)
            booklet.append(ink if ink.x + ink.end_x > 0 else turn_about_y(ink))

    for leaf in range(len(files)):
        inks = [ink for ink in booklet if ink.z == len(files) // 2 - leaf - 0.5]
        yield [ink for ink in inks if ink.facing > 0]
        yield [turn_about_y(ink) for ink in inks if ink.facing < 0]


def is_frame_row(row):
    return re.fullmatch(r"[-+| ]*(picture)?[-+| ]*", row) and row.strip()


class Page:
    """A page as the reader sees it, beside its rows in the reading copy. The fold is at x = 0."""

    def __init__(self, number, inks, rows, columns, paper):
        self.number, self.rows, self.columns = number, rows, columns
        self.texts = sorted((ink for ink in inks if ink.text), key=lambda ink: ink.y)
        self.edges = {frozenset([(ink.x, ink.y), (ink.end_x, ink.end_y)])
                      for ink in inks if not ink.text}
        self.width, self.half_height = (round(50 * side) for side in paper)
        self.edge = 0 if number % 2 else -self.width
        self.left = self.edge + (self.width - columns * COLUMN) // 2
        self.top = MARGIN - self.half_height

    def row_of(self, ink):
        return int((ink.y - self.top) // ROW)

    def typed(self, ink):
        indent, rest = divmod(ink.x - self.left, COLUMN)
        assert rest == 0 and ink.end_x - ink.x == len(ink.text) * COLUMN and ink.size == EM, ink
        return " " * int(indent) + ink.text

    def lines(self):
        return {at: row for at, row in enumerate(self.rows) if row and not is_frame_row(row)}

    def check_margins(self):
        for ink in self.texts:
            assert ink.x < ink.end_x, (self.number, "is upside down")
            assert self.edge + MARGIN <= ink.x and ink.end_x <= self.edge + self.width - MARGIN, ink
            assert self.top <= ink.y - ink.size and ink.y <= self.half_height - MARGIN, ink

    def check_cover(self):
        seen = {self.row_of(ink): ink.text for ink in self.texts}
        assert seen == {at: row.strip() for at, row in self.lines().items()} != {}, seen
        for ink in self.texts:
            assert abs(ink.x + ink.end_x - 2 * self.edge - self.width) <= 2, (ink, "is off centre")
        assert len(self.edges) == (4 if self.number == 1 else 0), "only the front has a border"

    def check_text(self):
        seen = [(self.row_of(ink), self.typed(ink)) for ink in self.texts]
        expected = list(self.lines().items())
        if self.rows:
            # The number is on the lowest row, in the corner that's away from the fold.
            digits = str(self.number).rjust(self.columns * (self.number % 2))
            expected.append((-2 * self.top // ROW - 1, digits))
            assert len(self.rows) < expected[-1][0], (self.number, "runs into its number")
        assert seen == expected, (self.number, seen, expected)

    def frames(self):
        """Yields each frame's top, its bottom and the sides on which it's closed."""
        rules = [at for at, row in enumerate(self.rows) if is_frame_row(row) and "-" in row]
        for first, last in zip(rules[::2], rules[1::2], strict=True):
            assert all(map(is_frame_row, self.rows[first:last])), (self.number, "has text in a frame")
            closed = (self.rows[first].startswith("+"), self.rows[first].endswith("+"))
            yield self.top + first * ROW, self.top + (last + 1) * ROW, closed

    def check_frames(self):
        """Returns the sides on which each of the page's frames is closed."""
        expected = set()
        for top, bottom, closed in self.frames():
            left = self.left if closed[0] else 0
            right = self.left + self.columns * COLUMN if closed[1] else 0
            expected |= {frozenset([(left, y), (right, y)]) for y in (top, bottom)}
            expected |= {frozenset([(x, top), (x, bottom)]) for x in (left, right) if x != 0}
        assert self.edges == expected, (self.number, self.edges, expected)
        return [closed for _, _, closed in self.frames()]

    def frame_sizes(self, next_page):
        """Yields the page, width and height of each frame that begins here, in millimetres."""
        for top, bottom, closed in self.frames():
            if closed[0]:
                right = (self if closed[1] else next_page).left + self.columns * COLUMN
                yield self.number, (right - self.left) // 100, (bottom - top) // 100

    def heights_at_fold(self):
        return sorted(y for edge in self.edges for x, y in edge if x == 0)


def read_booklet(out, paper, flip):
    folded = list(folded_pages(sorted(out.glob("*.svg")), paper, flip))
    parts = re.split(r"^(=+ page \d+ =+)$", (out / "reading-copy.txt").read_text(), flags=re.M)
    copies = [part.rstrip().splitlines()[2:] for part in parts[2::2]]
    assert len(folded) == len(copies) >= 4, out
    return [Page(number, inks, rows, len(parts[1]), paper)
            for number, (inks, rows) in enumerate(zip(folded, copies), 1)]


def write_issue(issue, sheet, flip, poems, sharing, marking):
    """Returns the indented lines that have to be printed, and the frames in order."""
    issue.mkdir(exist_ok=True)
    listed = f"title: Crumbs\nback: Bye\nsheet: {sheet}\nflip: {flip}\ntype-size: 14\n"
    listed += f"share-pages: {sharing}\nmark-continued: {marking}\n"
    verses, frames = [], []
    for poem in range(poems):
        lines = (f"poem {poem} line {line} " * (line % 5) for line in range(2 + 7 * poem))
        indented = [" " * depth + f"verse  {poem}" for depth in (1, 2, 7, 0)]
        (issue / f"{poem}.txt").write_text("\n".join([*lines, *indented, "\tverse tab"]))
        verses += [*indented, "    verse tab"]
        listed += f"[poem]\ntitle: Poem {poem}\nfile: {poem}.txt\n"
        if poem % 2 == 0:
            listed += "[picture]\ntitle: Stamp\nheight: 1\n"
            listed += f"[picture]\ntitle: Badge\ncaption: Worn\nheight: {15 + 4 * poem}\n"
            frames += [(True, True)] * 2
        if poem % 3 == 2:
            listed += f"[spread picture]\ntitle: Spread {poem}\ncaption: <Pride> & joy\n"
            listed += "height: 50\n" * (poem == 5)
            frames += [(True, False), (False, True)]
        if poem % 4 == 3:
            (issue / "short.txt").write_text("Opposite a space")
            listed += "[picture]\ntitle: Urn\n[spread poem]\ntitle: Short\nfile: short.txt\n"
            frames += [(True, True)] * 2
    (issue / "zine.txt").write_text(listed)
    return verses, frames


def check(sheet, flip, poems, sharing, marking):
    issue, out = Path("issue"), Path(f"{sheet}-{flip}-{poems}-{sharing}-{marking}")
    print("checking", out)
    verses, frames = write_issue(issue, sheet, flip, poems, sharing, marking)
    subprocess.run([os.environ["PROGRAM"], issue, out], check=True, stdout=subprocess.DEVNULL)

    pages = read_booklet(out, PAPER[sheet], flip)
    front, *inside, back = pages
    for page in pages:
        page.check_margins()
    front.check_cover()
    back.check_cover()
    for page in inside:
        page.check_text()

    # The reading copy could have lost an indent or a frame too, so these come from the issue.
    assert [page.typed(ink) for page in inside for ink in page.texts if "verse" in ink.text] == verses
    assert [closed for page in inside for closed in page.check_frames()] == frames
    if sharing == "yes" and sheet == "A3":
        assert any(len(page.check_frames()) > 1 for page in inside), "no frames share a page"

    # A "continued" row is at the top of a page, and names the poem whose title came last.
    title, marks = None, 0
    for page in inside:
        for ink in page.texts:
            if re.fullmatch(r"Poem \d+", ink.text):
                title = ink.text
            elif "continued" in ink.text:
                assert (page.row_of(ink), page.typed(ink)) == (0, f"{title} (continued)"), ink
                marks += 1
    assert marks == 0 if marking == "no" else marks > 0 or poems < 9, marks

    # The instructions give the size of each frame as it's drawn.
    told = re.findall(r"^(?:across )?pages? (\d+) .*?(\d+) mm +(\d+) mm",
                      (out / "folding.txt").read_text(), flags=re.M)
    drawn = [size for page, after in zip(inside, pages[2:]) for size in page.frame_sizes(after)]
    assert [tuple(map(int, size)) for size in told] == drawn, (told, drawn)

    # The halves of a frame meet at the fold.
    for left, right in zip(inside[::2], inside[1::2]):
        assert left.heights_at_fold() == right.heights_at_fold(), (left.number, right.number)


for sheet in PAPER:
    for flip in ("short edge", "long edge"):
        for poems in (1, 3, 4, 9):
            for sharing, marking in (("no", "no"), ("yes", "no"), ("yes", "yes")):
                check(sheet, flip, poems, sharing, marking)
