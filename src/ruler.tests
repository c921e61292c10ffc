// Measures an outline with a ruler and a protractor, for other tests. It shares no code with the
// program and knows nothing of lattices, so keep it that way.
import math { tau }

pub data Spot { x: F64, y: F64 }

pub fn Spot.distance_to(self, other: Spot) -> F64 { (other.x - @x).hypot(other.y - @y) }

fn Spot.direction_to(self, other: Spot) -> F64 { (other.y - @y).atan2(other.x - @x) }

// A closed line, with a spot at each step.
pub data Outline { spots: List<Spot> }

// The first side is one step long, and each of the others is a whole number of steps.
pub fn Outline.through(corners: [Spot]) -> Outline {
  step = corners[0].distance_to(corners[1])
  var spots = List<Spot>()
  for (from, to) in (Outline { spots: corners }).sides() {
    steps = (from.distance_to(to) / step).round()
    for done in 0..whole(steps) {
      share = F64(done) / steps
      spots.push(Spot { x: from.x + (to.x - from.x) * share, y: from.y + (to.y - from.y) * share })
    }
  }

  Outline { spots }
}

fn whole(number: F64) -> Int {
  number.round().to_int() else panic("the number is off the page")
}

fn Outline.sides(self) -> List<(Spot, Spot)> {
  List.filled_by(@spots.size, index => (@spots[index], @spots[(index + 1) % @spots.size]))
}

fn Outline.signed_area(self) -> F64 { @sides().sum(((a, b)) => a.x * b.y - a.y * b.x) / 2.0 }

// README.md's measure: four times the area, divided by the border.
pub fn Outline.width(self) -> F64 {
  4.0 * @signed_area() / @sides().sum(((a, b)) => a.distance_to(b))
}

// The same outline with a spot only where it turns.
fn Outline.corners(self) -> Outline {
  var spots = List<Spot>()
  for index, (from, at) in @sides() {
    to = @spots[(index + 2) % @spots.size]
    if (from.direction_to(at) - at.direction_to(to)).cos() < 0.9 { spots.push(at) }
  }

  Outline { spots }
}

// Whether a round dot fits in this region. One that does can be slid until it touches in two
// places, so this tries every center where it would.
pub fn Outline.fits_dot(self, diameter: F64) -> Bool {
  radius = diameter / 2.0
  region = @corners()
  sides = region.sides()
  tracks = sides.map(((from, to)) => Track.beside(from, to, radius))
  for index, track in tracks {
    corner = region.spots[index]
    centers = tracks[..index].filter_map(other => track.crossing(other))
      + tracks.flat_map(other => other.spots_at(radius, corner))
      + region.spots[..index].flat_map(
        other => Track.halfway(corner, other).spots_at(radius, corner)
      )
    for center in centers {
      is_clear = sides.all(((from, to)) => center.distance_to_side(from, to) > radius - touching)
      if is_clear and region.surrounds(center) { return true }
    }
  }

  false
}

const touching = 1e-10  // floats can't tell lengths this close apart

// An endless straight line, which goes `east` and `north` in each unit of its length.
data Track { through: Spot, east: F64, north: F64 }

fn Track.beside(from: Spot, to: Spot, to_the_left: F64) -> Track {
  (east, north) = (from.direction_to(to).cos(), from.direction_to(to).sin())
  through = Spot { x: from.x - north * to_the_left, y: from.y + east * to_the_left }
  Track { through, east, north }
}

fn Track.halfway(a: Spot, b: Spot) -> Track {
  through = Spot { x: (a.x + b.x) / 2.0, y: (a.y + b.y) / 2.0 }
  Track { through, east: -a.direction_to(b).sin(), north: a.direction_to(b).cos() }
}

fn Track.at(self, along: F64) -> Spot {
  Spot { x: @through.x + @east * along, y: @through.y + @north * along }
}

fn Track.along(self, spot: Spot) -> F64 {
  (spot.x - @through.x) * @east + (spot.y - @through.y) * @north
}

fn Track.aside(self, spot: Spot) -> F64 {
  (spot.y - @through.y) * @east - (spot.x - @through.x) * @north
}

fn Track.crossing(self, other: Track) -> Spot? {
  slope = @east * other.north - @north * other.east
  if slope.abs() < 1e-12 { none } else { @at(other.aside(@through) / slope) }
}

fn Track.spots_at(self, distance: F64, from: Spot) -> List<Spot> {
  aside = @aside(from)
  if aside.abs() > distance + touching { return [] }
  reach = max(distance * distance - aside * aside, 0.0).sqrt()
  [@at(@along(from) - reach), @at(@along(from) + reach)]
}

fn Spot.distance_to_side(self, from: Spot, to: Spot) -> F64 {
  (east, north) = (to.x - from.x, to.y - from.y)
  along = ((@x - from.x) * east + (@y - from.y) * north) / (east * east + north * north)
  share = along.clamp(0.0, 1.0)
  @distance_to(Spot { x: from.x + east * share, y: from.y + north * share })
}

// Seen from inside, an outline goes all the way around.
fn Outline.surrounds(self, spot: Spot) -> Bool {
  turns = @sides().sum(((from, to)) => {
    turn = (spot.direction_to(to) - spot.direction_to(from)) / tau
    turn - turn.round()
  })

  turns > 0.5
}

// A place that an outline passes once or more, and the places that are a step along it from there.
data Junction { spot: Spot, neighbors: List<Int> = [] }

fn Outline.junctions(self) -> List<Junction> {
  var junctions = List<Junction>(), by_tenths = Map<(Int, Int), Int>(), visits = List<Int>()
  for spot in @spots {
    (x, y) = (spot.x * 10.0, spot.y * 10.0)
    known = by_tenths.get((whole(x), whole(y))) else junctions.size
    visits.push(known)
    if known < junctions.size { continue }

    // A later visit may be a hair to either side, and so be rounded the other way.
    junctions.push(Junction { spot })
    for (east, north) in [(-0.1, -0.1), (-0.1, 0.1), (0.1, -0.1), (0.1, 0.1)] {
      by_tenths[(whole(x + east), whole(y + north))] = known
    }
  }

  for index, from in visits {
    to = visits[(index + 1) % visits.size]
    junctions[from].neighbors.push_unique(to)
    junctions[to].neighbors.push_unique(from)
  }

  junctions
}

// Goes along both sides of every line, always taking the sharpest turn.
pub fn Outline.regions(self) -> List<Outline> {
  junctions = @junctions()
  var followed = Set<(Int, Int)>(), regions = List<Outline>()
  for start, junction in junctions {
    for neighbor in junction.neighbors {
      var from = start, to = neighbor, region = Outline { spots: [] }
      while followed.add((from, to)) {
        region.spots.push(junctions[from].spot)
        (from, to) = (to, sharpest_turn(junctions, from, to))
      }

      if region.signed_area() > 0.0 { regions.push(region) }
    }
  }

  regions
}

fn sharpest_turn(junctions: [Junction], from: Int, at: Int) -> Int {
  Junction { spot, neighbors } = junctions[at]
  back = spot.direction_to(junctions[from].spot)
  onward = neighbors.filter(next => next != from)
  onward.min_by(next => {
    turn = back - spot.direction_to(junctions[next].spot)
    if turn < 0.0 { turn + tau } else { turn }
  }) else panic("an outline has no dead ends")
}

// How often each distance comes up between the middles of two lines, for steps of length 1. Moving
// or mirroring a drawing doesn't change that, so it tells drawings apart.
pub fn Outline.distances(self) -> Map<Int, Int> {
  junctions = @junctions()
  var doubled_middles = List<Spot>(), counts = Map<Int, Int>()
  for index, junction in junctions {
    for neighbor in junction.neighbors.filter(other => other < index) {
      (a, b) = (junction.spot, junctions[neighbor].spot)
      doubled_middles.push(Spot { x: a.x + b.x, y: a.y + b.y })
    }
  }

  for index, a in doubled_middles {
    for b in doubled_middles[..index] {
      (x, y) = (a.x - b.x, a.y - b.y)
      counts.increment(whole(x * x + y * y))
    }
  }

  counts
}

fn polygon(corners: [(Int, Int)]) -> Outline {
  Outline.through(corners.map(((x, y)) => Spot { x: F64(x), y: F64(y) }))
}

test "a figure of eight is measured as its two squares" {
  eight = polygon([(0, 0), (3, 0), (3, 9), (9, 9), (9, 3), (0, 3)])
  expect eight.regions().map(region => region.width()).sorted() == [3.0, 6.0]
}

fn largest_dot_is(corners: [(Int, Int)], diameter: F64) -> Bool {
  [region] = polygon(corners).regions() else return false
  region.fits_dot(diameter) and not region.fits_dot(diameter + 1e-6)
}

test "a dot is as wide as a strip, and wider at a bend or a crossing" {
  strip = [(0, 0), (1, 0), (1, 9), (0, 9)]
  bend = [(0, 0), (1, 0), (1, 8), (9, 8), (9, 9), (0, 9)]
  crossing = [
    (1, 0),
    (2, 0),
    (2, 1),
    (3, 1),
    (3, 2),
    (2, 2),
    (2, 3),
    (1, 3),
    (1, 2),
    (0, 2),
    (0, 1),
    (1, 1),
  ]

  expect largest_dot_is(strip, 1.0)
  expect largest_dot_is(bend, 4.0 - 2.0 * F64(2).sqrt())
  expect largest_dot_is(crossing, F64(2).sqrt())
}
