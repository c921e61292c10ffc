// The two whole-number lattices that a turtle can walk on.
//
// A point is x steps along heading 0, and then y steps along heading 1. Those axes are 90 degrees
// apart on the square lattice and 60 on the triangular one, so no walk ever needs a fraction.

// A cell is the smallest area that a lattice's edges can enclose: a square or a triangle.
pub table Lattice | headings: Int | cells_per_point: Int {
  square          | 4             | 1
  triangular      | 6             | 2
}

// One of a lattice's directions, counted to the left from its x axis.
pub type Heading = Int where 0 <= it < 6

pub data Point { x: Int, y: Int }

pub Point is Ordered

pub const origin = Point { x: 0, y: 0 }

// The line between two neighboring points. It's stored as the sum of its ends, which is the same
// whichever way it's walked. No other edge has that sum, since which of its coordinates are odd
// tells the edge's direction.
pub data Edge { sum: Point }

pub fn Edge.between(a: Point, b: Point) -> Edge {
  Edge { sum: Point { x: a.x + b.x, y: a.y + b.y } }
}

// A triangle whose other corners are `side` along each axis from `corner`. A negative side turns it
// upside down.
pub data Triangle { corner: Point, side: Int } where side != 0

// Turns left by this many of the lattice's directions, or right if that's negative.
pub fn Lattice.turned(self, heading: Heading, notches: Int) -> Heading {
  match self {
    :square => (heading + notches).floor_mod(4)
    :triangular => (heading + notches).floor_mod(6)
  }
}

// Rotates a point about the origin, by the turn that takes the x axis to this heading.
pub fn Lattice.rotated(self, point: Point, heading: Heading) -> Point {
  require heading < @headings

  Point { x, y } = point
  match (self, heading) {
    (_, 0) => point
    (:square, 1) => Point { x: -y, y: x }
    (:square, 2) => Point { x: -x, y: -y }
    (:square, _) => Point { x: y, y: -x }
    (:triangular, 1) => Point { x: -y, y: x + y }
    (:triangular, 2) => Point { x: -x - y, y: x }
    (:triangular, 3) => Point { x: -x, y: -y }
    (:triangular, 4) => Point { x: y, y: -x - y }
    (:triangular, _) => Point { x: x + y, y: -x }
  }
}

pub fn Lattice.moved(self, from: Point, heading: Heading, steps: Int) -> Point {
  offset = @rotated(Point { x: steps, y: 0 }, heading)
  Point { x: from.x + offset.x, y: from.y + offset.y }
}

// Reflects a point in the line halfway between the axes, which is a mirror of both lattices.
pub fn Point.mirrored(self) -> Point { Point { x: @y, y: @x } }

// The least and the greatest of some measure of a figure's points.
pub data Span { low: Int, high: Int }

pub fn Span.over(points: [Point], measure: fn(Point) -> Int) -> Span {
  require not points.is_empty()
  claim every point in points { result.low <= measure(point) <= result.high }
  claim any point in points { measure(point) == result.low }
  claim any point in points { measure(point) == result.high }

  var low = measure(points[0]), high = low
  for point in points {
    value = measure(point)
    low = min(low, value)
    high = max(high, value)
  }

  Span { low, high }
}

pub fn Span.length(self) -> Int { @high - @low }
