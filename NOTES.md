# Notes

## Rules that must always hold
1. A walk is called closed exactly when repeating its list brings the turtle home, which is when a round
   ends where the first began, facing the same way.
2. Following the recipe on a page draws the figure on that page.
3. No figure is twice in a book, or among one search's loose pages, however it's turned, mirrored or
   started. The cover's counts.
4. Every region on every page passes two tests. Four times its area divided by its border is at least
   the least width less 0.01 mm, and a round dot of that size fits somewhere in it. The cover is a
   page too. No figure whose regions all pass is called too thin.
5. In each search the richest figure comes first, and none that passes both tests is left out in favor
   of a poorer one, unless a plan's `cover` or `draw`, or a `best` above, has claimed it.
6. Every page, loose or in a book, prints on one sheet, and its figure fits there at the size that its
   regions were judged at. A plan's texts stay on the page and clear of the figure. On the cover, the
   title, the figure and the name line are all clear of each other.
7. Every page number in a plan's contents and listing is the sheet where that figure prints.
8. Each loose page, and book.html, is saved whole or not at all. A plan touches nothing else in its
   folder, and no earlier loose page is removed until all the new ones are saved. An interrupted save
   may leave loose pages from two runs, and so a figure twice, until the command is run again.
   README.md has to say to do that before printing.
9. A run reports a page as removed exactly when it has removed it, even if it then fails or is stopped.
   A removal may go unnamed only if standard error can't be written, or if a forced kill or a power cut
   comes between the removal and its line. A power cut just after the line may bring that page back.

## Other rules
- The angle is the one that the turtle turns through, so 120 makes a triangle's corner.
- A walk that closes in one round counts, though it has no rosette's symmetry.
- Regions have the same shape if one could be laid on the other, so a large and a small square are two
  shapes.
- Among figures that are the same or equally rich, the shorter list wins, and then left before right.
- Every recipe that a search finds starts with a left turn, and the progress lines count only those
  lists. The rest are their mirror images.
- A figure is turned on its lattice to where it prints largest, and the box around it is centered.
- A step's printed length is rounded down to a whole micron, and regions are judged at that size. So a
  region that's over ten steps wide can lose more than the 0.01 mm that's allowed.
- A figure's lines are 0.6 mm thick.
- The dot's center may be anywhere, on no grid. The dot may touch lines, so one that fits exactly is
  accepted. It may not cross even a line that juts into the region.
- Saving loose pages replaces whatever files have their names. It also removes that angle's
  higher-numbered pages, even edited ones, if their title and angle still match their name. A page
  that was renamed stays, and so does everything else in the folder.
- Ctrl-C, SIGTERM or SIGHUP during a removal stops the run once that page is named.
- If standard error can't be written, that doesn't stop a run or change its exit code.
- If no figure can be colored, the earlier pages stay.
- A plan is UTF-8, with or without a byte order mark, though its comments needn't be. A comment may be
  indented. A # later in a line is ordinary text.
- A character in a plan's text is one that a person sees, so a letter with its accents, or a flag, is
  one. They're counted after extra spaces are dropped, which happens inside a text too.
- A chapter whose only line is wrong reports that line, and isn't called empty.
- A plan's keywords are in lower case. Its numbers are plain digits, and fit in 64 bits as the
  command line's do.
- A `best` prints the same progress lines as a search for loose pages. Warnings come once the book is
  saved, so a failed run names only its fault.
- A plan's folder isn't made or tried until the book is ready. A book.html that's a link isn't saved
  through, and the run exits with 3. A run that's killed as it saves may leave a hidden, unfinished
  copy, which the next save removes.
- The chapter and the page number are at the top of a page. A text that's too wide for its place is
  set in smaller type, and a control character in one prints as U+FFFD. A stack of accents is cut off
  before it reaches a figure.
