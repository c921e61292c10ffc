// Measures an outline with a ruler and a protractor, for other tests. It shares no code with the
// program and knows nothing of lattices, so keep it that way.
import math { tau }

pub data Spot { x: F64, y: F64 }

pub fn Spot.distance_to(self, other: Spot) -> F64 { (other.x - @x).hypot(other.y - @y) }

fn Spot.direction_to(self, other: Spot) -> F64 { (other.y - @y).atan2(other.x - @x) }

// A closed line, with a spot at each step.
pub data Outline { spots: List<Spot> }

// The first side is one step long, and each of the others is a whole number of steps.
pub fn Outline.through(corners: [Spot]) -> Outline {
  step = corners[0].distance_to(corners[1])
  var spots = List<Spot>()
  for (from, to) in (Outline { spots: corners }).sides() {
    steps = (from.distance_to(to) / step).round()
    for done in 0..whole(steps) {
      share = F64(done) / steps
      spots.push(Spot { x: from.x + (to.x - from.x) * share, y: from.y + (to.y - from.y) * share })
    }
  }

  Outline { spots }
}

fn whole(number: F64) -> Int {
  number.round().to_int() else panic("the number is off the page")
}

fn Outline.sides(self) -> List<(Spot, Spot)> {
  List.filled_by(@spots.size, index => (@spots[index], @spots[(index + 1) % @spots.size]))
}

fn Outline.signed_area(self) -> F64 { @sides().sum(((a, b)) => a.x * b.y - a.y * b.x) / 2.0 }

// README.md's measure: four times the area, divided by the border.
pub fn Outline.width(self) -> F64 {
  4.0 * @signed_area() / @sides().sum(((a, b)) => a.distance_to(b))
}

// A place that an outline passes once or more, and the places that are a step along it from there.
data Junction { spot: Spot, neighbors: List<Int> = [] }

fn Outline.junctions(self) -> List<Junction> {
  var junctions = List<Junction>(), by_tenths = Map<(Int, Int), Int>(), visits = List<Int>()
  for spot in @spots {
    (x, y) = (spot.x * 10.0, spot.y * 10.0)
    known = by_tenths.get((whole(x), whole(y))) else junctions.size
    visits.push(known)
    if known < junctions.size { continue }

    // A later visit may be a hair to either side, and so be rounded the other way.
    junctions.push(Junction { spot })
    for (east, north) in [(-0.1, -0.1), (-0.1, 0.1), (0.1, -0.1), (0.1, 0.1)] {
      by_tenths[(whole(x + east), whole(y + north))] = known
    }
  }

  for index, from in visits {
    to = visits[(index + 1) % visits.size]
    junctions[from].neighbors.push_unique(to)
    junctions[to].neighbors.push_unique(from)
  }

  junctions
}

// Goes along both sides of every line, always taking the sharpest turn.
pub fn Outline.regions(self) -> List<Outline> {
  junctions = @junctions()
  var followed = Set<(Int, Int)>(), regions = List<Outline>()
  for start, junction in junctions {
    for neighbor in junction.neighbors {
      var from = start, to = neighbor, region = Outline { spots: [] }
      while followed.add((from, to)) {
        region.spots.push(junctions[from].spot)
        (from, to) = (to, sharpest_turn(junctions, from, to))
      }

      if region.signed_area() > 0.0 { regions.push(region) }
    }
  }

  regions
}

fn sharpest_turn(junctions: [Junction], from: Int, at: Int) -> Int {
  Junction { spot, neighbors } = junctions[at]
  back = spot.direction_to(junctions[from].spot)
  onward = neighbors.filter(next => next != from)
  onward.min_by(next => {
    turn = back - spot.direction_to(junctions[next].spot)
    if turn < 0.0 { turn + tau } else { turn }
  }) else panic("an outline has no dead ends")
}

// How often each distance comes up between the middles of two lines, for steps of length 1. Moving
// or mirroring a drawing doesn't change that, so it tells drawings apart.
pub fn Outline.distances(self) -> Map<Int, Int> {
  junctions = @junctions()
  var doubled_middles = List<Spot>(), counts = Map<Int, Int>()
  for index, junction in junctions {
    for neighbor in junction.neighbors.filter(other => other < index) {
      (a, b) = (junction.spot, junctions[neighbor].spot)
      doubled_middles.push(Spot { x: a.x + b.x, y: a.y + b.y })
    }
  }

  for index, a in doubled_middles {
    for b in doubled_middles[..index] {
      (x, y) = (a.x - b.x, a.y - b.y)
      counts.increment(whole(x * x + y * y))
    }
  }

  counts
}

pub fn between(text: Str, start: Str, end: Str) -> Text {
  rest = text.cut_text(start).1 else panic("the page lacks a part")
  rest.cut_text(end).0
}

pub fn number(text: Str) -> F64 { text.to_float() else panic("the page has a bad number") }

// The points of the page's first element with this tag.
pub fn points_of(svg: Str, tag: Str) -> List<(F64, F64)> {
  between(svg, "<{tag} points=\"", "\"").words().map(pair => {
    (x, some(y)) = pair.cut(',') else panic("the page has a bad point")
    (number(x), number(y))
  })
}

pub fn Outline.on_page(svg: Str) -> Outline {
  Outline.through(points_of(svg, "polygon").map(((x, y)) => Spot { x, y }))
}

test "a figure of eight is measured as its two squares" {
  eight = Outline.on_page(`<polygon points="0,0 3,0 3,9 9,9 9,3 0,3"/>`)
  expect eight.regions().map(region => region.width()).sorted() == [3.0, 6.0]
}
