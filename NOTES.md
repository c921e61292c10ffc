# Notes

## Open questions about the spec
- **Which steps grow?** A list of length n has the steps 1, 2, … n, as in a classic spirolateral.
  Only the turns are searched.
- **Which angle is given?** The one that the turtle turns through, so 120 makes a triangle's corner.
- **When has a walk closed?** When a round of the list ends where the first began, facing the same
  way. A walk that does so in one round counts, though it has no rosette's symmetry. Those are rare
  and rank low, so it takes a very long book to include one.
- **What's richest?** The most regions times different region shapes. Regions have the same shape if
  one could be laid on the other, so a large and a small square are two shapes.
- **What's too small to color?** A region under 5 mm wide, as README.md measures it, once the figure
  is enlarged to fill a square of 180 mm. The teacher can choose another width.
- **Should a thin strip count as too small?** Today a long one passes at about half the width. With
  `90 17 --min-width 10`, ten of the twelve pages have a region that a 10 mm dot doesn't fit in, and
  with `60 13` and the default width, the worst region takes a dot of 3.5 mm. Requiring the dot to
  fit would leave those figures out, and so change many books.
- **What should an interrupted save leave?** Today it can leave pages from two books, and so the same
  figure twice, until the command is run again. Removing the earlier book first would prevent that,
  but an interrupted save would then leave a book with pages missing.

## Rules that must always hold
1. A walk is called closed exactly when repeating its list brings the turtle home.
2. Following the recipe on a page draws the figure on that page.
3. No figure is in the book twice, however it's turned, mirrored or started.
4. Every region on every page is large enough to color.
5. The richest figure comes first, and none that's left out for lack of room is richer than one that's in.
6. Every figure fits on its page.

## Other rules
- Among figures that are the same or equally rich, the shorter list wins, and then left before right.
- Every recipe starts with a left turn, and the progress lines count only those lists. The rest are
  their mirror images.
- A figure is turned on its lattice to where it prints largest.
- A step's printed length is rounded down to a whole micron, and regions are judged at that size.
- Regions are measured to the middle of their lines, which are 0.6 mm thick.
- Saving a book replaces whatever files have its pages' names. It also removes that angle's
  higher-numbered pages, even edited ones, if their title and angle still match their name. A page
  that was renamed stays, and so does everything else in the folder.
- If no figure can be colored, the earlier pages stay.
- Each page is saved whole, even if the run is stopped or fails.
