# Turtle Walk Rosettes

Makes a coloring book of spirolaterals. A turtle walks 1 step and turns, walks 2 and turns, and so on
to the end of a short list, which it repeats until it's home. The command searches the left and right
choices, and saves the richest distinct figures as SVG pages, each with its walking recipe.

Build it with `stet release`, and give it an angle (60, 90 or 120) and the longest list to try:

    $ out/main 60 13 --pages 3
    rosette-60-01.svg  LLRRRRLRRRRRR x6  73 regions in 13 shapes, richness 949
    rosette-60-02.svg  LRLLLLLRRRRRL x6  73 regions in 12 shapes, richness 876
    rosette-60-03.svg  LLRRRRRLRRRRL x6  61 regions in 9 shapes, richness 549

Each line has a page, its turns, and how many times the list is walked. Richness is the number of
regions times the number of different shapes among them. Print the pages at 100% on A4 or US Letter.

| Option | Default | |
|-|-|-|
| `-o`, `--out FOLDER` | book | Where the pages go. They replace that folder's earlier pages for the same angle. |
| `-n`, `--pages N` | 12 | The most figures to keep. |
| `--min-width MM` | 5 | A figure is left out if any region prints narrower than this. Try 10 for crayons. |

A region's width is four times its area divided by its border. That's the side of a square, or the
circle inside a triangle. A long strip counts as up to twice its thickness.

Lengths from 9 to 17 make good books in about a second. Each one more doubles the time, and 23 takes
up to a minute on four cores. Progress goes to standard error. The exit code is 1 if no figure can be
colored, 2 for a wrong command line, and 3 if the pages can't be saved.

## What's proved
- A list is judged to close exactly when repeating it brings the turtle back to its starting point
  and direction, and the number of repeats is the fewest that does.
- The book keeps its figures richest first, within its number of pages, and never two that were
  recognized as the same. It only turns away or drops a figure that's a repeat, or when it's full of
  figures at least as rich.

## What's only tested
- Finding the regions, against a flood fill, and judging whether they're large enough.
- Recognizing a figure that's turned, mirrored or started elsewhere.
- Scoring, and that the search offers the book every figure that belongs in it, against a plain
  ranking of every list.
- That following a page's printed recipe draws its figure, and that the figure fits the page.
- The command line, saving and replacing pages, and two runs at once.
