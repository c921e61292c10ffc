import ./regions
import ./samples { ShortList, walk_of }
import ./walk { Angle, Recipe }

fn only_region(angle: Angle, letters: Str) -> Region {
  [region] = regions.enclosed_by(walk_of(angle, letters)).list() else panic("there's one region")
  region
}

fn step_of(step_microns: Int) -> Fit { Fit { heading: 0, step_microns } }

test "a figure's longer side fills the frame" {
  expect best_fit(:square, walk_of(:quarter, "LL").corners()).step_microns == 90_000
  expect best_fit(:triangular, walk_of(:sixth, "L").corners()).step_microns == 90_000
}

test "the cover's frame is 120 mm, and its step is rounded down too" {
  expect best_fit(:square, walk_of(:quarter, "LL").corners(), :cover).step_microns == 60_000
  expect best_fit(:square, walk_of(:quarter, "LRRRR").corners(), :cover).step_microns == 17_142
}

test "a square can be colored from exactly 0.01 mm under the least width" {
  square = only_region(:quarter, "L")
  expect can_color(square, :square, step_of(3990), 4)
  expect not can_color(square, :square, step_of(3989), 4)
}

test "a triangle is as wide as the circle inside it" {
  triangle = only_region(:third, "L")  // A 3.99 mm circle needs sides of 6.9109 mm.
  expect can_color(triangle, :triangular, step_of(6911), 4)
  expect not can_color(triangle, :triangular, step_of(6910), 4)

  // This circle is 84.990001 mm, which a rounded square root of 3 could lose.
  expect can_color(triangle, :triangular, step_of(147_207), 85)
  expect not can_color(triangle, :triangular, step_of(180_000), Int.max_value())
}

test "a sliver can't be colored, however long it is" {
  edge = only_region(:quarter, "L").border[0]
  sliver = Region { cells: 150, border: List.filled(302, edge) }
  expect not can_color(sliver, :square, step_of(1000), 4)
}

test "a turned or mirrored figure prints at the same size" (angle: Angle, turns: ShortList) {
  walk = Recipe { angle, turns }.closed_walk() else return
  lattice = angle.lattice
  for heading in 0..lattice.headings {
    moved = walk.corners().map(corner => lattice.rotated(corner.mirrored(), heading))
    expect best_fit(lattice, moved).step_microns == best_fit(lattice, walk.corners()).step_microns
  }
}
