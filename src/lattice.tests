fn distance_squared(lattice: Lattice, point: Point) -> Int {
  Point { x, y } = point
  x * x + y * y + (if lattice is :triangular { x * y } else { 0 })
}

test "a rotation keeps distances, and two of them add up" (lattice: Lattice, x: i16, y: i16) {
  point = Point { x, y }
  for heading in 0..lattice.headings {
    rotated = lattice.rotated(point, heading)
    expect distance_squared(lattice, rotated) == distance_squared(lattice, point)
    expect lattice.rotated(rotated, 1) == lattice.rotated(point, lattice.turned(heading, 1))
  }
}

expect Lattice.square.moved(Point { x: 1, y: 1 }, 3, 5) == Point { x: 1, y: -4 }
expect Lattice.triangular.moved(origin, 2, 5) == Point { x: -5, y: 5 }
expect Lattice.triangular.turned(0, -2) == 4
