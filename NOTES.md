# Notes

## Open questions about the spec
- **Which steps grow?** A list of length n has the steps 1, 2, … n, as in a classic spirolateral.
  Only the turns are searched.
- **Which angle is given?** The one that the turtle turns through, so 120 makes a triangle's corner.
- **When has a walk closed?** When a round of the list ends where the first began, facing the same
  way. A walk that does so in one round counts, though it has no rosette's symmetry. Those are rare
  and rank low, so it takes a very long book to include one.
- **What's richest?** The most regions times different region shapes. Regions have the same shape if
  one could be laid on the other, so a large and a small square are two shapes.
- **How large does a figure print?** It's enlarged to fill a square of 180 mm, and its regions are
  judged at that size. The least width is 5 mm, unless the teacher chooses another.

## Rules that must always hold
1. A walk is called closed exactly when repeating its list brings the turtle home.
2. Following the recipe on a page draws the figure on that page.
3. No figure is in the book twice, however it's turned, mirrored or started.
4. Every region on every page passes two tests. Four times its area divided by its border is at least
   the least width, and a round dot that's 0.01 mm less than that width across fits somewhere in it.
5. The richest figure comes first, and none that passes both tests is left out in favor of a poorer one.
6. Every figure fits on its page.
7. The earlier book is never removed before the new one is saved, and each page is saved whole. An
   interrupted save may leave pages from two books, and so a figure twice, until the command is run
   again. README.md has to say to do that before printing.

## Other rules
- Among figures that are the same or equally rich, the shorter list wins, and then left before right.
- Every recipe starts with a left turn, and the progress lines count only those lists. The rest are
  their mirror images.
- A figure is turned on its lattice to where it prints largest.
- A step's printed length is rounded down to a whole micron, and regions are judged at that size.
- Regions are measured to the middle of their lines, which are 0.6 mm thick.
- The dot's center may be anywhere, on no grid. The dot may touch lines but not cross them, even one
  that juts into the region. It needs only one place in each region.
- A dot that fits exactly is accepted. One that's too wide by under a billionth of a millimeter may
  be too.
- Saving a book replaces whatever files have its pages' names. It also removes that angle's
  higher-numbered pages, even edited ones, if their title and angle still match their name. A page
  that was renamed stays, and so does everything else in the folder.
- If no figure can be colored, the earlier pages stay.
