#!/usr/bin/env python3
# Opens books and loose pages in Chromium, to count the sheets that they print on and to measure
# their figures and texts.
# The built program is $PROGRAM, and this runs in an empty folder.
import json
import os
import re
import shutil
import subprocess
import sys
import zlib
from pathlib import Path

WIDE_TEXTS = ["W" * 40, "@" * 40, "語" * 40, "🌻" * 40, "\ufdfd" * 40, "\u2e3b" * 40, "א" * 40]
RECIPES = ["90 L", "90 LL", "90 LLL", "90 LLR", "60 R", "120 RLRR", "120 " + "R" * 23 + "L"]
HEIGHT_POINTS = {"A4": 842, "letter": 792}

# Writes each page's texts and big figure, as [text, left, top, right, bottom] in mm from its corner.
MEASURE = """<script>
const pages = [...document.querySelectorAll("svg")].map(svg => {
  const page = svg.getBoundingClientRect(), mm = 25.4 / 96;
  return [...svg.querySelectorAll("text, polygon[stroke=black]")].map(element => {
    const box = element.getBoundingClientRect();
    const edges = [box.left - page.x, box.top - page.y, box.right - page.x, box.bottom - page.y];
    return [element.textContent, ...edges.map(pixels => pixels * mm)];
  });
});
document.body.textContent = JSON.stringify(pages);
</script>"""


def browse(text, option, name="copy.html"):
    Path(name).write_text(text, encoding="utf-8")
    command = ["chromium", "--headless", "--no-sandbox", "--user-data-dir=profile", option]
    ran = subprocess.run([*command, name], capture_output=True, check=True, timeout=120)
    return ran.stdout.decode()


def size_of(corners):
    return [max(along) - min(along) for along in zip(*corners)]


# The width and height in mm of the first closed line that a PDF's sheet draws, if it draws one.
def figure_on(sheet):
    scales, corners = [(25.4 / 72, 25.4 / 72)], []
    for line in sheet.replace("h\nS", "outline").splitlines():
        *numbers, operator = line.split()
        across, down = scales[-1]
        if operator == "q":
            scales.append((across, down))
        elif operator == "Q":
            scales.pop()
        elif operator == "cm":
            scales[-1] = (across * float(numbers[0]), down * float(numbers[3]))
        elif operator in ("m", "l"):
            corner = (across * float(numbers[0]), down * float(numbers[1]))
            corners = [corner] if operator == "m" else [*corners, corner]
        elif operator == "outline":
            return size_of(corners)
    return None


# Prints at 100% with the default margins, and returns the figure on each sheet.
def print_on(paper, text, name):
    # The added rule stands in for choosing the paper in the print dialog.
    rest, end_tag = text.rsplit("</", 1)
    browse(f"{rest}<style>@page {{ size: {paper} }}</style></{end_tag}", "--print-to-pdf=out.pdf", name)
    pdf = Path("out.pdf").read_bytes()
    figures = []
    for height, contents in re.findall(rb"/MediaBox \[0 0 \S+ (\S+)\]\s+/Contents (\d+)", pdf):
        assert round(float(height)) == HEIGHT_POINTS[paper], paper
        stream = re.search(rb"\n%s 0 obj.*?stream\n(.*?)\nendstream" % contents, pdf, re.S)[1]
        figures.append(figure_on(zlib.decompress(stream).decode("latin-1")))
    return figures


# The size of a saved page's big figure, if it has one. That's what its regions were judged at.
def figure_in(svg):
    polygon = re.search('<polygon points="(.*?)"', svg)
    return polygon and size_of(map(float, corner.split(",")) for corner in polygon[1].split())


# Chromium lays a page out in 64ths of a pixel, which are 0.004 mm.
def is_same_size(a, b):
    return a == b or all(abs(one - other) < 0.005 for one, other in zip(a, b))


# Each page of a saved file takes one sheet of either paper, and its figure keeps its size.
def check_printing(text, name):
    saved = [figure_in(svg) for svg in text.split("</svg>")[:-1]]
    for paper in HEIGHT_POINTS:
        printed = print_on(paper, text, name)
        assert len(printed) == len(saved), (paper, len(printed))
        assert all(map(is_same_size, printed, saved)), (paper, printed, saved)


def overlap(a, b):
    return a[1] < b[3] and b[1] < a[3] and a[2] < b[4] and b[2] < a[4]


def follow(plan):
    Path("plan.txt").write_text("\n".join(plan), encoding="utf-8")
    listing = subprocess.check_output([os.environ["PROGRAM"], "plan", "plan.txt", "--min-width", "1"])
    last_page = int(listing.splitlines()[-1].split()[1])
    return Path("book/book.html").read_text(encoding="utf-8"), last_page


# Returns the boxes on the cover.
def check_book(plan):
    book, last_page = follow(plan)
    assert book.count("</svg>") == last_page == 35
    check_printing(book, "copy.html")

    measured = browse(book + MEASURE, "--dump-dom")
    pages = json.loads(measured.split("<body>")[1].split("</body>")[0])
    assert len(pages) == last_page
    for boxes in pages:
        for index, box in enumerate(boxes):
            assert box[1] > 10 and box[2] > 5 and box[3] < 200 and box[4] < 270, box
            for other in boxes[:index]:
                assert not overlap(box, other), (box, other)
    return pages[0]


# A picture of the cover that starts just above its figure.
def picture_under(title):
    book, _ = follow([f"title {title}", "cover 90 L", "chapter A", "draw 60 L"])
    browse(book + "<style>body { position: relative; top: -83mm }</style>", "--screenshot=cover.png")
    return Path("cover.png").read_bytes()


if not shutil.which("chromium"):
    Path(os.environ["SKIP_FILE"]).write_text("Chromium isn't installed")
    sys.exit()

chapters = []
for text, recipe in zip(WIDE_TEXTS, RECIPES):
    chapters += [f"chapter {text}", f"draw {recipe} {text}"]
chapters += ["chapter Squares & <more>", "best 25 60 13"]
check_book(["title " + WIDE_TEXTS[0], *chapters])

title, figure, name = check_book(["title " + WIDE_TEXTS[0], "cover 90 LLLLRRR", *chapters])
_, left, top, right, bottom = figure
assert title[4] < top and bottom < name[2]
assert [round(mm, 1) for mm in (left, right, bottom - top)] == [45, 165, 120], figure

# A text's box leaves out a stack of accents, so this looks at the ink.
assert picture_under("Deep a" + "\u0323" * 200) == picture_under("Plain")

for angle in ["60", "90", "120"]:
    subprocess.check_output([os.environ["PROGRAM"], angle, "13", "--min-width", "10"])
    for number in ["01", "05"]:
        loose = Path(f"book/rosette-{angle}-{number}.svg").read_text(encoding="utf-8")
        check_printing(loose, "copy.svg")

# That included this page, whose smallest squares are exactly as wide as the crayons need.
assert figure_in(Path("book/rosette-90-05.svg").read_text(encoding="utf-8")) == [180, 180]
