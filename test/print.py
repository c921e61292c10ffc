#!/usr/bin/env python3
# Opens a planned book in Chromium, to count the sheets that it prints on and to measure its texts.
# The built program is $PROGRAM, and this runs in an empty folder.
import json
import os
import re
import shutil
import subprocess
import sys
from pathlib import Path

WIDE_TEXTS = ["W" * 40, "@" * 40, "語" * 40, "🌻" * 40, "\ufdfd" * 40, "\u2e3b" * 40, "א" * 40]
RECIPES = ["90 L", "90 LL", "90 LLL", "90 LLR", "60 R", "120 RLRR", "120 " + "R" * 23 + "L"]

# Writes each page's texts and big figure, as [text, left, top, right, bottom] in mm from its corner.
MEASURE = """<script>
const pages = [...document.querySelectorAll("svg")].map(svg => {
  const page = svg.getBoundingClientRect(), mm = 25.4 / 96;
  return [...svg.querySelectorAll("text, polygon[stroke=black]")].map(element => {
    const box = element.getBoundingClientRect();
    const edges = [box.left - page.x, box.top - page.y, box.right - page.x, box.bottom - page.y];
    return [element.textContent, ...edges.map(pixels => pixels * mm)];
  });
});
document.body.textContent = JSON.stringify(pages);
</script>"""


def browse(html, option):
    Path("copy.html").write_text(html, encoding="utf-8")
    command = ["chromium", "--headless", "--no-sandbox", "--user-data-dir=profile", option]
    ran = subprocess.run([*command, "copy.html"], capture_output=True, check=True, timeout=120)
    return ran.stdout.decode()


def overlap(a, b):
    return a[1] < b[3] and b[1] < a[3] and a[2] < b[4] and b[2] < a[4]


def follow(plan):
    Path("plan.txt").write_text("\n".join(plan), encoding="utf-8")
    listing = subprocess.check_output([os.environ["PROGRAM"], "plan", "plan.txt", "--min-width", "1"])
    last_page = int(listing.splitlines()[-1].split()[1])
    return Path("book/book.html").read_text(encoding="utf-8"), last_page


# Returns the boxes on the cover.
def check_book(plan):
    book, last_page = follow(plan)
    assert last_page == 35

    # The added rule stands in for choosing the paper in the print dialog.
    for paper, height_points in [("A4", 842), ("letter", 792)]:
        browse(book + f"<style>@page {{ size: {paper} }}</style>", "--print-to-pdf=book.pdf")
        heights = re.findall(rb"/MediaBox \[0 0 \S+ (\S+)\]", Path("book.pdf").read_bytes())
        assert [round(float(height)) for height in heights] == [height_points] * last_page, paper

    measured = browse(book + MEASURE, "--dump-dom")
    pages = json.loads(measured.split("<body>")[1].split("</body>")[0])
    assert len(pages) == last_page
    for boxes in pages:
        for index, box in enumerate(boxes):
            assert box[1] > 10 and box[2] > 5 and box[3] < 200 and box[4] < 270, box
            for other in boxes[:index]:
                assert not overlap(box, other), (box, other)
    return pages[0]


# A picture of the cover that starts just above its figure.
def picture_under(title):
    book, _ = follow([f"title {title}", "cover 90 L", "chapter A", "draw 60 L"])
    browse(book + "<style>body { position: relative; top: -83mm }</style>", "--screenshot=cover.png")
    return Path("cover.png").read_bytes()


if not shutil.which("chromium"):
    Path(os.environ["SKIP_FILE"]).write_text("Chromium isn't installed")
    sys.exit()

chapters = []
for text, recipe in zip(WIDE_TEXTS, RECIPES):
    chapters += [f"chapter {text}", f"draw {recipe} {text}"]
chapters += ["chapter Squares & <more>", "best 25 60 13"]
check_book(["title " + WIDE_TEXTS[0], *chapters])

title, figure, name = check_book(["title " + WIDE_TEXTS[0], "cover 90 LLLLRRR", *chapters])
_, left, top, right, bottom = figure
assert title[4] < top and bottom < name[2]
assert [round(mm, 1) for mm in (left, right, bottom - top)] == [45, 165, 120], figure

# A text's box leaves out a stack of accents, so this looks at the ink.
assert picture_under("Deep a" + "\u0323" * 200) == picture_under("Plain")
