import ./samples { ShortList, walk_of }
import ./walk { Angle, Recipe }

test "a figure's longer side fills the frame" {
  expect best_fit(:square, walk_of(:quarter, "LL").corners()).step_microns == 90_000
  expect best_fit(:triangular, walk_of(:sixth, "L").corners()).step_microns == 90_000
}

test "the cover's frame is 120 mm, and its step is rounded down too" {
  expect best_fit(:square, walk_of(:quarter, "LL").corners(), :cover).step_microns == 60_000
  expect best_fit(:square, walk_of(:quarter, "LRRRR").corners(), :cover).step_microns == 17_142
}

test "a turned or mirrored figure prints at the same size" (angle: Angle, turns: ShortList) {
  walk = Recipe { angle, turns }.closed_walk() else return
  lattice = angle.lattice
  for heading in 0..lattice.headings {
    moved = walk.corners().map(corner => lattice.rotated(corner.mirrored(), heading))
    expect best_fit(lattice, moved).step_microns == best_fit(lattice, walk.corners()).step_microns
  }
}
