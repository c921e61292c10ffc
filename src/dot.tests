import ./regions { enclosed_by }
import ./ruler { Outline, Spot }
import ./samples { ShortList, walk_of }
import ./scale
import ./walk { Angle, Recipe }

// Whether this is the shortest step at which the region takes a dot of 9.99 mm.
fn needs_step(region: Region, lattice: Lattice, microns: Int) -> Bool {
  finds_place(region, lattice, Fit { heading: 0, step_microns: microns }, 9990)
    and not finds_place(region, lattice, Fit { heading: 0, step_microns: microns - 1 }, 9990)
}

// The region inside these corners, on the square lattice.
fn inside(corners: [(Int, Int)]) -> Region {
  var at = Point { x: corners[0].0, y: corners[0].1 }, border = List<Edge>()
  for (x, y) in corners[1..] + [corners[0]] {
    while at != Point { x, y } {
      next = Point { x: at.x + (x - at.x).sign(), y: at.y + (y - at.y).sign() }
      border.push(Edge.between(at, next))
      at = next
    }
  }

  Region { cells: 0, border }
}

test "the dot may touch both sides of a strip" {
  expect needs_step(inside([(0, 0), (50, 0), (50, 1), (0, 1)]), :square, 9990)
  expect needs_step(inside([(0, 0), (3, 0), (3, 50), (0, 50)]), :square, 3330)
}

test "a triangle and a hexagon take the circles inside them" {
  expect needs_step(enclosed_by(walk_of(:third, "L")).list()[0], :triangular, 17_304)
  expect needs_step(enclosed_by(walk_of(:sixth, "L")).list()[0], :triangular, 5768)
}

test "at a bend the dot is wider than either arm" {
  bend = inside([(0, 0), (9, 0), (9, 1), (1, 1), (1, 9), (0, 9)])
  expect needs_step(bend, :square, 8527)  // It takes 1.17157 steps.
}

test "the dot needs only one place, so a neck may be thinner" {
  keyhole = inside([(0, 0), (9, 0), (9, 3), (6, 3), (6, 1), (0, 1)])
  expect needs_step(keyhole, :square, 3330)
}

test "a line that juts into the region counts, and the dot can't sit outside" {
  // A line leads from the bottom of a 7 by 7 square to an island of 5 by 5.
  moat = inside([(0, 0), (1, 0), (1, 6), (6, 6), (6, 1), (1, 1), (1, 0), (7, 0), (7, 7), (0, 7)])
  expect needs_step(moat, :square, 8527)

  divided = inside([(0, 0), (2, 0), (2, 2), (2, 0), (4, 0), (4, 4), (0, 4)])
  expect needs_step(divided, :square, 4264)  // It takes 2.34315 steps, and not 4.
}

test "a dot that fits exactly is found, even where halving never reaches its center" {
  // It rests on the floor and touches both corners of the chimney, so its center is 5/3 steps up.
  room = inside([(0, 0), (8, 0), (8, 3), (5, 3), (5, 5), (3, 5), (3, 3), (0, 3)])
  expect needs_step(room, :square, 2997)
}

test "as many regions take the dot as a compass finds" (
  angle: Angle,
  turns: ShortList,
  min_width_mm: MinWidth,
) {
  walk = Recipe { angle, turns }.closed_walk() else return
  lattice = angle.lattice
  fit = scale.best_fit(lattice, walk.corners())
  outline = Outline.through(walk.corners().map(corner => {
    (x, y) = (F64(corner.x), F64(corner.y))
    if lattice is :square {
      Spot { x, y }
    } else {
      Spot { x: x + y / 2.0, y: y * F64(0.75).sqrt() }
    }
  }))

  microns = min_width_mm * 1000 - 10
  steps = F64(microns) / F64(fit.step_microns)
  expect enclosed_by(walk).list().count(region => finds_place(region, lattice, fit, microns))
    == outline.regions().count(region => region.fits_dot(steps))
}

type MinWidth = Int where 1 <= it <= 60
