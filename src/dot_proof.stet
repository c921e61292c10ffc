// What it means for a dot to fit, and why the search can skip a triangle. None of this is built.
part of dot

// A dot this many microns across fits in the region.
pub spec fn fits(region: Region, lattice: Lattice, fit: Fit, microns: Int) -> Bool {
  fits_in_ticks(region, lattice, fit.step_microns * (1 << 40), microns * (1 << 40))
}

// The same, for a dot that's smaller by under a millionth of a micron.
pub spec fn nearly_fits(region: Region, lattice: Lattice, fit: Fit, microns: Int) -> Bool {
  fits_in_ticks(region, lattice, fit.step_microns * (1 << 40), microns * (1 << 40) - (1 << 20))
}

spec fn fits_in_ticks(region: Region, lattice: Lattice, step: Int, width: Int) -> Bool {
  opaque

  any triangle in region.triangles() {
    any center: Spot {
      center.is_in(triangle.corner.x * step, triangle.corner.y * step, triangle.side * step)
        and center.is_clear(lattice, region.border, step, width)
    }
  }
}

// A place on no grid, since its coordinates are any fractions: x / parts and y / parts.
spec data Spot { x: Int, y: Int, parts: Int }

spec fn spot(point: Point) -> Spot { Spot { x: point.x, y: point.y, parts: 1 } }

// It's in the triangle with this corner and side, or on its rim.
spec fn Spot.is_in(self, x: Int, y: Int, side: Int) -> Bool {
  (right, up) = (@x - x * @parts, @y - y * @parts)
  @parts > 0
    and if side > 0 {
      right >= 0 and up >= 0 and right + up <= side * @parts
    } else {
      right <= 0 and up <= 0 and right + up >= side * @parts
    }
}

spec fn Spot.lies_in(self, triangle: Triangle) -> Bool {
  opaque

  @is_in(triangle.corner.x, triangle.corner.y, triangle.side)
}

spec fn Spot.is_clear(self, lattice: Lattice, edges: [Edge], step: Int, width: Int) -> Bool {
  opaque

  every edge in edges { not @is_cut(lattice, edge, step, width) }
}

// Some point of the edge is less than half the width away. The nearest one is always a whole number
// of quarter parts from the edge's middle, so lengths here are in those.
spec fn Spot.is_cut(self, lattice: Lattice, edge: Edge, step: Int, width: Int) -> Bool {
  opaque

  (x, y) = @from_middle(edge, step)
  width > 0 and any shift: Shift {
    -2 * step * @parts <= shift.along <= 2 * step * @parts
      and distance_squared(lattice, edge, x, y, shift.along) < square(2 * width * @parts)
  }
}

spec data Shift { along: Int }

spec fn square(n: Int) -> Int { n * n }

// Twice the way from the edge's middle.
spec fn Spot.from_middle(self, edge: Edge, step: Int) -> (Int, Int) {
  (2 * @x - edge.sum.x * step * @parts, 2 * @y - edge.sum.y * step * @parts)
}

spec fn direction(lattice: Lattice, edge: Edge) -> (Int, Int) {
  match (lattice, edge.sum.x % 2 != 0, edge.sum.y % 2 != 0) {
    (:square, true, _) | (:triangular, _, false) => (1, 0)
    (:triangular, true, true) => (-1, 1)
    else => (0, 1)
  }
}

spec fn length_squared(lattice: Lattice, x: Int, y: Int) -> Int {
  if lattice is :square { x * x + y * y } else { x * x + x * y + y * y }
}

// To the point that's `shift` along the edge, from the one that `from_middle` gave as x and y.
spec fn distance_squared(lattice: Lattice, edge: Edge, x: Int, y: Int, shift: Int) -> Int {
  (east, north) = direction(lattice, edge)
  length_squared(lattice, 2 * x - shift * east, 2 * y - shift * north)
}

// The same distance in two parts, along the edge and across it.
spec fn along(lattice: Lattice, edge: Edge, x: Int, y: Int) -> Int {
  (east, north) = direction(lattice, edge)
  2 * (x * east + y * north) + (if lattice is :square { 0 } else { x * north + y * east })
}

spec fn across(lattice: Lattice, edge: Edge, x: Int, y: Int) -> Int {
  (east, north) = direction(lattice, edge)
  y * east - x * north
}

// A unit across is 2 long on the square lattice, and the square root of 3 on the triangular one.
spec fn hypotenuse_squared(lattice: Lattice, along: Int, across: Int) -> Int {
  along * along + (if lattice is :square { 4 } else { 3 }) * across * across
}

spec fn past_end(along: Int, reach: Int) -> Int { max(max(along, -along) - reach, 0) }

spec fn Spot.ahead(self, lattice: Lattice, edge: Edge, step: Int) -> Int {
  (x, y) = @from_middle(edge, step)
  along(lattice, edge, x, y)
}

spec fn Spot.past(self, lattice: Lattice, edge: Edge, step: Int) -> Int {
  past_end(@ahead(lattice, edge, step), 2 * step * @parts)
}

spec fn Spot.aside(self, lattice: Lattice, edge: Edge, step: Int) -> Int {
  (x, y) = @from_middle(edge, step)
  across(lattice, edge, x, y)
}

// The code's way to tell, which `cut_when_near` shows to be the same as `is_cut`.
spec fn Spot.is_near(self, lattice: Lattice, edge: Edge, step: Int, width: Int) -> Bool {
  width > 0
    and hypotenuse_squared(lattice, @past(lattice, edge, step), @aside(lattice, edge, step))
      < square(2 * width * @parts)
}

proof fn pythagoras(lattice: Lattice, edge: Edge, x: Int, y: Int, shift: Int) {
  claim distance_squared(lattice, edge, x, y, shift)
    == hypotenuse_squared(lattice, along(lattice, edge, x, y) - shift, across(lattice, edge, x, y))
}

proof fn end_is_nearest(lattice: Lattice, along: Int, across: Int, reach: Int, shift: Int) {
  require -reach <= shift <= reach
  claim hypotenuse_squared(lattice, past_end(along, reach), across)
    <= hypotenuse_squared(lattice, along - shift, across)
}

proof fn cut_when_near(center: Spot, lattice: Lattice, edge: Edge, step: Int, width: Int) {
  require step >= 0, center.parts > 0
  claim center.is_cut(lattice, edge, step, width) == center.is_near(lattice, edge, step, width)

  (x, y) = center.from_middle(edge, step)
  (ahead, aside) = (along(lattice, edge, x, y), across(lattice, edge, x, y))
  reach = 2 * step * center.parts
  least = hypotenuse_squared(lattice, past_end(ahead, reach), aside)
  prove every shift: Shift {
    if -reach <= shift.along <= reach {
      least <= distance_squared(lattice, edge, x, y, shift.along)
    }
  } by {
    end_is_nearest(lattice, ahead, aside, reach, shift.along)
  }

  nearest = Shift { along: max(-reach, min(ahead, reach)) }
  pythagoras(lattice, edge, x, y, nearest.along)
  prove -reach <= nearest.along <= reach
  prove distance_squared(lattice, edge, x, y, nearest.along) == least
}

// An average of three numbers, with weights, has a square that's at most the average of theirs.
proof fn average_square(u: Int, v: Int, w: Int, a: Int, b: Int, c: Int) {
  require u >= 0, v >= 0, w >= 0
  claim square(u * a + v * b + w * c)
    <= (u + v + w) * (u * square(a) + v * square(b) + w * square(c))
}

// The weighted average of three offsets is shorter than a limit, if each of them is.
proof fn average_is_short(
  lattice: Lattice,
  weights: (Int, Int, Int),
  pasts: (Int, Int, Int),
  asides: (Int, Int, Int),
  limit: Int,
) {
  require weights.0 >= 0, weights.1 >= 0, weights.2 >= 0, weights.0 + weights.1 + weights.2 > 0
  require hypotenuse_squared(lattice, pasts.0, asides.0) < limit
  require hypotenuse_squared(lattice, pasts.1, asides.1) < limit
  require hypotenuse_squared(lattice, pasts.2, asides.2) < limit
  claim hypotenuse_squared(lattice, weighed(weights, pasts), weighed(weights, asides))
    < square(weights.0 + weights.1 + weights.2) * limit

  (u, v, w) = weights
  average_square(u, v, w, pasts.0, pasts.1, pasts.2)
  average_square(u, v, w, asides.0, asides.1, asides.2)
  a = hypotenuse_squared(lattice, pasts.0, asides.0)
  b = hypotenuse_squared(lattice, pasts.1, asides.1)
  c = hypotenuse_squared(lattice, pasts.2, asides.2)
  prove hypotenuse_squared(lattice, weighed(weights, pasts), weighed(weights, asides))
    <= (u + v + w) * (u * a + v * b + w * c)
  mul_monotonic(u * a + v * b + w * c + 1, (u + v + w) * limit, u + v + w)
}

spec fn weighed(weights: (Int, Int, Int), values: (Int, Int, Int)) -> Int {
  weights.0 * values.0 + weights.1 * values.1 + weights.2 * values.2
}

proof fn average_is_not_further_past(
  weights: (Int, Int, Int),
  alongs: (Int, Int, Int),
  reach: Int,
) {
  require weights.0 >= 0, weights.1 >= 0, weights.2 >= 0
  claim past_end(weighed(weights, alongs), (weights.0 + weights.1 + weights.2) * reach) <= weighed(
    weights,
    (past_end(alongs.0, reach), past_end(alongs.1, reach), past_end(alongs.2, reach)),
  )
}

// An edge that cuts the dot at all three corners cuts it anywhere between them. The center is a
// weighted average of the corners, so it's no further from the edge than the furthest of them.
proof fn cut_within(
  center: Spot,
  triangle: Triangle,
  lattice: Lattice,
  edge: Edge,
  step: Int,
  width: Int,
) {
  require step >= 0, center.lies_in(triangle)
  require corner_spot(triangle, 0, 0).is_cut(lattice, edge, step, width)
  require corner_spot(triangle, 1, 0).is_cut(lattice, edge, step, width)
  require corner_spot(triangle, 0, 1).is_cut(lattice, edge, step, width)
  claim center.is_cut(lattice, edge, step, width)

  (a, b, c) =
    (corner_spot(triangle, 0, 0), corner_spot(triangle, 1, 0), corner_spot(triangle, 0, 1))
  cut_when_near(a, lattice, edge, step, width)
  cut_when_near(b, lattice, edge, step, width)
  cut_when_near(c, lattice, edge, step, width)
  cut_when_near(center, lattice, edge, step, width)
  sign = if triangle.side > 0 { 1 } else { -1 }
  size = sign * triangle.side
  (v, w) = (sign * (center.x - a.x * center.parts), sign * (center.y - a.y * center.parts))
  weights = (size * center.parts - v - w, v, w)
  alongs =
    (a.ahead(lattice, edge, step), b.ahead(lattice, edge, step), c.ahead(lattice, edge, step))
  asides =
    (a.aside(lattice, edge, step), b.aside(lattice, edge, step), c.aside(lattice, edge, step))
  pasts = (a.past(lattice, edge, step), b.past(lattice, edge, step), c.past(lattice, edge, step))
  prove weighed(weights, alongs) == size * center.ahead(lattice, edge, step)
  prove weighed(weights, asides) == size * center.aside(lattice, edge, step)
  average_is_not_further_past(weights, alongs, 2 * step)
  past_end_scales(center.ahead(lattice, edge, step), 2 * step * center.parts, size)
  prove size * center.past(lattice, edge, step) <= weighed(weights, pasts)
  average_is_short(lattice, weights, pasts, asides, square(2 * width))
  shrinks(
    lattice,
    center.past(lattice, edge, step),
    center.aside(lattice, edge, step),
    weighed(weights, pasts),
    size,
    square(2 * width * center.parts),
  )
}

proof fn past_end_scales(along: Int, reach: Int, size: Int) {
  require size > 0
  claim past_end(size * along, size * reach) == size * past_end(along, reach)
}

proof fn shrinks(lattice: Lattice, past: Int, aside: Int, more: Int, size: Int, limit: Int) {
  require size > 0, past >= 0, size * past <= more
  require hypotenuse_squared(lattice, more, size * aside) < square(size) * limit
  claim hypotenuse_squared(lattice, past, aside) < limit
}

spec fn corner_spot(triangle: Triangle, right: Int, up: Int) -> Spot {
  Spot {
    x: triangle.corner.x + right * triangle.side,
    y: triangle.corner.y + up * triangle.side,
    parts: 1,
  }
}
