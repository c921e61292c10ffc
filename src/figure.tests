import ./samples { ShortList, figure_of, walk_of }
import ./walk { Angle, Recipe }

fn counts(figure: Figure) -> (Int, Int, Int) {
  (figure.regions.size, figure.shape_count, figure.richness)
}

test "regions that differ only by a turn count as one shape" {
  expect counts(figure_of(:quarter, "LLL")) == (4, 1, 4)
}

// LLRL draws a square of 2 by 2, with a rectangle of 1 by 2 at two of its corners.
test "richness is regions times shapes" {
  expect counts(figure_of(:quarter, "LLRL")) == (3, 2, 6)
  expect counts(figure_of(:third, "LL")) == (3, 1, 3)
}

test "one small region is enough to leave a figure out" {
  // A step prints 30 mm long, so the square takes a dot of 60 mm and the rectangles one of 30.
  walk = walk_of(:quarter, "LLRL")
  expect Figure.of(walk, 30) is not none
  expect Figure.of(walk, 31) is none
}

test "room for the dot isn't enough, if a region is mostly thin arms" {
  // Its one region takes a dot of 103 mm, but four times its area over its border is 96.8 mm.
  walk = walk_of(:quarter, "LRLLR")
  expect Figure.of(walk, 96) is not none
  expect Figure.of(walk, 97) is none
}

test "a cover has to pass both tests at its own, smaller size" {
  // The dot sets the limit for LLRL, and thin arms do for LRLLR.
  (letters, widest_mm) = each(("L", 120), ("LLRL", 20), ("LRLLR", 64))
  walk = walk_of(:quarter, letters)
  expect Figure.of(walk, widest_mm, place: :cover) is not none
  expect Figure.of(walk, widest_mm + 1, place: :cover) is none
  expect Figure.of(walk, widest_mm + 1) is not none
}

test "a figure is refused exactly when it's not rich enough" (angle: Angle, turns: ShortList) {
  walk = Recipe { angle, turns }.closed_walk() else return
  figure = Figure.of(walk, 0) else panic("every closed walk encloses something")
  expect Figure.of(walk, 0, figure.richness - 1) == figure
  expect Figure.of(walk, 0, figure.richness) is none
}
