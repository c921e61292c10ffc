# Notes

## Open questions about the spec
- **Which steps grow?** A list of length n has the steps 1, 2, … n, as in a classic spirolateral.
  Only the turns are searched.
- **Which angle is given?** The one that the turtle turns through, so 120 makes a triangle's corner.
- **When has a walk closed?** When a round of the list ends where the first began, facing the same
  way. A walk that does so in one round counts, though it has no rosette's symmetry.

## Rules that must always hold
1. A walk is called closed exactly when repeating its list brings the turtle home.
2. Following the recipe on a page draws the figure on that page.
3. No figure is in the book twice, however it's turned, mirrored or started.
4. Every region on every page is large enough to color.
5. The richest figure comes first, and none that's left out for lack of room is richer than one that's in.
6. Every figure fits on its page.
