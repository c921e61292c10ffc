# Turtle Walk Rosettes

This program makes coloring pages of spirolaterals for a teacher to print. To draw one, a turtle walks
1 step and turns, walks 2 and turns, and so on to the end of a short list, which it repeats until it's
home. The program searches the left and right choices for the richest distinct figures that have room
to color. It saves them as loose SVG pages, each with its walking recipe, or it follows a plan and
makes one book that prints in one go.

Run `stet release` in this folder to build the program as out/main.

## Loose pages
Give the program an angle (60, 90 or 120) and the length of the longest list to try:

    $ out/main 60 13 --pages 3
    rosette-60-01.svg  LLRRRRLRRRRRR x6  73 regions in 13 shapes, richness 949
    rosette-60-02.svg  LRLLLLLRRRRRL x6  73 regions in 12 shapes, richness 876
    rosette-60-03.svg  LRLLLLLLLLLLL x6  67 regions in 8 shapes, richness 536

That saves three pages in the folder named book. Each line has a page, its turns, and how many times
the list is walked. Richness is the number of regions times the number of different shapes among them.
Print the pages at 100% on A4 or US Letter, upright and with the margins left at their default. Each
takes one sheet, and its figure is enlarged to fill a square of 180 mm.

| Option | Default | What it does |
|-|-|-|
| `-o`, `--out FOLDER` | book | The pages go in this folder, and replace its earlier pages for the same angle. |
| `-n`, `--pages N` | 12 | The search keeps at most this many figures. |
| `--min-width MM` | 5 | A figure is left out if any region is too thin for this least width. Try 10 for crayons. |

**Even a page that you've colored or edited is replaced or removed** by the next run for its angle in
that folder. To keep one, move it to another folder, or give it a name of your own, such as mia.svg.
Pages that are left over from a larger set could repeat a figure, so they're removed, and each is
named on standard error in a line like the one below. A page that's replaced isn't named there.

    rosettes: removed rosette-90-05.svg

Each region has to pass two tests, at its printed size and measured to the middle of its lines. Both
allow 0.01 mm for rounding:

1. **The area test.** Four times its area divided by its border is at least the least width less
   0.01 mm. That keeps out regions that are mostly thin arms.
2. **The dot test.** A round dot fits somewhere inside it, without crossing a line. The dot is 0.01 mm
   smaller across than the least width. It needs only one place, so corners and necks may be thinner.

Lengths from 9 to 17 make good pages in about a second. Each one more doubles the time, and 23 takes
up to two minutes on four cores. Progress goes to standard error. The exit code is 1 if no figure can be
colored, 2 for a wrong command line, and 3 if the pages can't be saved.

**If a run fails or is stopped while it saves, run it again before you print,** since the folder may
hold pages from two runs.

## A whole book from a plan
A plan is a UTF-8 text file. Save this one as plan.txt, in the folder where you run the program:

    title Class 4's Rosettes
    chapter Warming up
    best 2 90 5
    draw 120 RLRR Mia's kite
    chapter Harder
    best 3 60 9

Then give the program its name:

    $ out/main plan plan.txt
    page 3  90 LLRRL x4  13 regions in 3 shapes, richness 39
    page 4  90 LLLLR x4  9 regions in 3 shapes, richness 27
    page 5  120 RLRR x3  7 regions in 2 shapes, richness 14
    page 6  60 LRLLLLL x6  31 regions in 6 shapes, richness 186
    page 7  60 LLLLRRRRL x6  31 regions in 6 shapes, richness 186
    page 8  60 LLLLRLLLR x6  25 regions in 5 shapes, richness 125

That saves book/book.html, which has a cover, the contents and a page for each figure, headed by its
NAME or else "Rosette N". Open it in a browser, and print it at 100% on A4 or US Letter, upright and
with the margins left at their default. `--out` and `--min-width` work as above, and `--pages` is
refused. The file is replaced whole or not at all, and nothing else in the folder is touched.

| Line | What it does |
|-|-|
| `title TEXT` | It names the book, and comes first, once. |
| `cover ANGLE TURNS` | It puts a figure on the cover. It's optional, and comes at most once, before the first chapter. It's written as a `draw` is, with no NAME. |
| `chapter TEXT` | It starts a chapter. There's at least one, each has a figure, and every figure is in one. |
| `draw ANGLE TURNS [NAME]` | It adds a recipe of 1 to 24 capital Ls and Rs, drawn as it's written. |
| `best COUNT ANGLE MAX_LENGTH` | It adds the COUNT richest figures of that search that the book doesn't already have. If fewer remain, it adds those and warns. |

A TEXT or a NAME has 1 to 40 characters. Blank lines, lines that start with #, extra spaces and Windows
line endings are ignored. A tab, a no-break space, a Japanese space and every other Unicode space
separator count as ordinary spaces, even inside a text. Characters of no width aren't spaces.

Every text is set as part of a left-to-right line. So in a Hebrew or Arabic text the words are in
order, but closing punctuation prints at the wrong end.

The `cover` claims its figure first, then every `draw`, wherever it stands, and then the `best` lines
choose from top to bottom. The book follows the plan's order.

The cover has the title and a line for the pupil's name. Add `cover 90 LLLLRRR` under the plan's title,
and that figure fills a square of 120 mm between them. It has no heading or recipe, isn't in the
contents or counted in "Rosette N", and is first in the listing:

    page 1  90 LLLLRRR x4  13 regions in 4 shapes, richness 52

It's one of the book's figures, so a `best` passes over it and a `draw` can't repeat it. Its regions
have to pass both tests at 120 mm. The other pages' figures fill 180 mm, so one that will do for a
`draw` may be too thin for the cover.

A run that fails lists nothing, and leaves an earlier book as it was. It reports the first of these
faults, with its line:

| Exit code | Fault |
|-|-|
| 2 | The plan can't be read, or breaks the form above. |
| 1 | The `cover` never closes, or has a region that's too thin. |
| 1 | A `draw` never closes, has a region that's too thin, or repeats the `cover` or an earlier `draw`. No search has run yet. |
| 1 | A `best` finds nothing. |
| 3 | The book can't be saved. |

## What's proved
The proofs cover runs that finish, and don't rule out a panic. They cover the choice of figures, their
order and when they're saved, and they rely on the jobs under "What's only tested".

- **Closing.** A list is judged to close exactly when repeating it brings the turtle back to its
  starting point and direction, and the number of repeats is the fewest that does.
- **The recipe.** A figure's lines are those that its recipe draws, in order. Each begins where the
  one before it ends, and the last ends at the start.
- **No repeats.** No figure of a search could be laid on another by turning, mirroring and sliding it
  on their lattice, and a search takes nothing else for a repeat. In a plan this holds across all its
  lines, the `cover` included.
- **Size.** A figure is no more than 180 mm wide or tall, or 120 mm on the cover. Its step is the
  longest whole number of microns that fits.
- **Room to color.** At that size, every region of a figure that's kept passes both tests, on the cover
  too. The dot fits to within a billionth of a millimeter. A figure that encloses a region and passes
  both tests is never judged too thin, whether in a search, a `draw` or the `cover`.
- **The richest.** A search gives its figures richest first, and no more than were asked for. It leaves
  out a figure that can be colored only if it already has enough that are at least as rich. That
  covers lists that start with a left turn and enclose a region. Where several lists draw one figure,
  any of them may set its richness.
- **A plan's figures.** The `cover` and each `draw` get the figure of their own recipe, and with no
  `cover` the cover has none. Each `best` gets from 1 to COUNT figures by the rule above, passing over
  those that the `cover`, a `draw` or a `best` further up has. The book has just those figures, in the
  order of the plan's lines.
- **Page numbers.** The cover is the first sheet, and the contents follow at 30 lines to a sheet. Each
  figure inside is on just one sheet, which is the one that its page number names, and has a line in
  the contents. There's also a line wherever the chapter changes.
- **Saving loose pages.** Pages are saved only from a finished search that found a figure. A run
  doesn't succeed if a page couldn't be saved or removed. No old page is removed until all the new
  ones are saved. Saving sends as many lines to standard error as it makes successful removals, even if
  it then fails.
- **Saving a book.** A plan changes files only by making folders and saving at most one file, after all
  its figures are chosen. It lists nothing, and doesn't succeed, unless that save did.

## What's only tested
- **Input.** Tests cover reading the command line and the plan, and handing them to the proved code.
  That includes the defaults, and a plan's form and its spaces.
- **Regions.** A figure's richness and its room to color both come from finding and measuring its
  regions, and counting their shapes. The regions, and what lies inside them, are compared with a
  flood fill.
- **The dot.** Tests show that the search for the dot's place ends, without a panic. Its answers are
  also compared with a ruler-and-compass construction.
- **The search's shortcuts.** For all lists up to length 9, tests show that the shortcuts lose no
  figure. A list that starts with a right turn draws nothing new, every way to walk a drawing gets the
  same score and size, and no closed walk scores 0.
- **Scores and ties.** The whole search is compared with a plain ranking of all lists up to length 13,
  which does its own geometry. Longer searches only get a check of their listing, at length 16.
- **Plans.** Tests cover the order of a plan's faults, its warnings, and that a good plan isn't refused.
  A small plan's choices, ties included, are compared with a plain reading of the rule.
- **Pages.** Tests cover converting a figure's corners from the lattice to the paper, which decides how
  large it prints, and writing the SVG. For all three angles, following a page's printed recipe draws
  its figure, the figure fits the page, and its regions pass both tests when they're measured on the
  saved page. The page rounds its corners to a micron, so that check allows 0.002 mm.
- **The book.** Tests read the cover, the contents and the texts of book.html. The contents are in order
  with no line twice, and each figure has the right chapter and heading above the same page as a loose
  one. The cover's figure is centered, fills its square, isn't mirrored and passes both tests. One book
  with no `cover` is checked byte for byte.
- **Printing.** In Chromium, each page, loose or in a book, takes one sheet of A4 or US Letter, with its
  figure within 0.005 mm of its saved size. The widest texts stay on the page and clear of the figure,
  on the cover too. No other browser is tried, and the test is skipped where there's no Chromium.
- **Files.** Tests cover which file each page and the book go in, that each is replaced whole, which
  files are taken for old pages, and that the folder's other files are left alone. They try two runs at
  once, and a full disk, a crash or a power cut while saving.
- **Messages.** Tests cover the listing, the messages, each fault's exit code and the examples above.
  The pages that are named as removed are just those that are gone, even if the disk fails or Ctrl-C
  stops the run.

## What's checked as it runs
Arithmetic never wraps, and an index is never out of range. Where the compiler couldn't prove that,
the program checks, and would panic.

## Finding your way in the code
The modules are in src/, and each of these groups builds on the one before it.

1. `lattice`, `walk`, `regions` and `shape` do the geometry, in whole numbers.
2. `scale` sizes a figure, `room` and `dot` judge its room to color, and `figure` scores it.
3. `search` tries the lists, and `ranking` keeps the richest of their figures.
4. `plan` reads a plan, `choice` chooses its figures, and `layout` gives them their page numbers.
5. `sheet` has the paper's measures, `page` draws a figure's page, `lettering` sets the teacher's texts,
   `document` writes book.html, and `folder` saves the files.
6. `loose_command` and `plan_command` run the two jobs, and `report` prints their listings. `main` reads
   the command line and chooses the exit code.

A module's tests are in the .tests file of its name, and its longer proofs are in a _proof.stet file.
The whole program is tested in main.tests, the two commands' tests, min_width.tests and saving.tests,
and by the scripts in test/. The tests share the helpers in `harness`, `reading`, `ruler` and `samples`.
To check a change, run `stet prove --thorough` and then `stet test --thorough --scripts`. NOTES.md has
the rules that it must keep.
