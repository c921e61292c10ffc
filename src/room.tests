import ./samples { walk_of }
import ./walk { Angle }

fn only_region(angle: Angle, letters: Str) -> Region {
  [region] = regions.enclosed_by(walk_of(angle, letters)).list() else panic("there's one region")
  region
}

fn step_of(step_microns: Int) -> Fit { Fit { heading: 0, step_microns } }

test "a square can be colored from exactly 0.01 mm under the least width" {
  square = only_region(:quarter, "L")
  expect passes_area_test(square, :square, step_of(3990), 4)
  expect not passes_area_test(square, :square, step_of(3989), 4)
}

test "a triangle is as wide as the circle inside it" {
  triangle = only_region(:third, "L")  // A 3.99 mm circle needs sides of 6.9109 mm.
  expect passes_area_test(triangle, :triangular, step_of(6911), 4)
  expect not passes_area_test(triangle, :triangular, step_of(6910), 4)

  // This circle is 84.990001 mm, which a rounded square root of 3 could lose.
  expect passes_area_test(triangle, :triangular, step_of(147_207), 85)
  expect not passes_area_test(triangle, :triangular, step_of(180_000), Int.max_value())
}

test "a sliver can't be colored, however long it is" {
  edge = only_region(:quarter, "L").border[0]
  sliver = Region { cells: 150, border: List.filled(302, edge) }
  expect not passes_area_test(sliver, :square, step_of(1000), 4)
}

test "the dot is exactly 0.01 mm under the least width" {
  square = only_region(:quarter, "L")
  for mm in 1..=60 {
    expect passes_dot_test(square, :square, step_of(mm * 1000 - 10), mm)
    expect not passes_dot_test(square, :square, step_of(mm * 1000 - 11), mm)
  }
}
