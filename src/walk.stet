// Follows a recipe, and decides whether its walk closes.
part walk_proof

import ./lattice { Edge, Heading, Lattice, Point, origin }

// `notches` is how many of the lattice's directions one turn passes.
pub table Angle | degrees: Int | lattice: Lattice | notches: Int {
  sixth         | 60           | :triangular      | 1
  quarter       | 90           | :square          | 1
  third         | 120          | :triangular      | 2
}

pub fn Angle.of_degrees(degrees: Int) -> Angle? {
  Angle.all.first_where(known => known.degrees == degrees)
}

pub type Turn = left | right

// One round is: walk 1 step and take the first turn, walk 2 and take the second, and so on.
pub data Recipe { angle: Angle, turns: List<Turn> }

// A closed walk.
pub type Walk {
  pub readonly recipe: Recipe,
  pub readonly rounds: Int,
  pub readonly strokes: List<Stroke>,
}
  // Its strokes are the lines that a turtle draws by following the recipe until it's first home.
  claim @strokes.map(stroke => stroke.line(@recipe.angle)) == lines_of_rounds(@recipe, @rounds)
  claim @rounds >= 1 and after_rounds(@recipe, @rounds) == home()
  claim every fewer in 1..@rounds { after_rounds(@recipe, fewer) != home() }
  // So the outline has no gap for color to leak through.
  claim leads_to(@recipe.angle, @strokes, origin)

pub data Stroke { from: Point, heading: Heading, steps: Int }

data Turtle { at: Point = origin, heading: Heading = 0 }

fn Turtle.advance(edit self, steps: Int, turn: Turn, angle: Angle) {
  claim @pose(angle) == after_move(angle, (old self).pose(angle), steps, turn)

  @at = angle.lattice.moved(@at, @heading, steps)
  @heading =
    angle.lattice.turned(@heading, if turn is :left { angle.notches } else { -angle.notches })
}

// Returns how many rounds bring the turtle home, or none if it wanders off forever.
pub fn Recipe.rounds_to_close(self) -> Int? {
  claim if result is some(rounds) { 1 <= rounds <= 6 and after_rounds(self, rounds) == home() }
  claim if result is some(rounds) {
    every fewer in 1..rounds { after_rounds(self, fewer) != home() }
  }

  claim if result is none {
    every rounds: Int {
      if rounds >= 1 { after_rounds(self, rounds) != home() }
    }
  }

  var turtle = Turtle {}
  for index, turn in @turns {
    invariant turtle.pose(@angle) == after_list(@angle, @turns[..index], home())

    turtle.advance(index + 1, turn, @angle)
  }

  prove turtle.pose(@angle) == after_rounds(self, 1)

  // A round that keeps the heading moves the turtle the same way each time.
  if turtle.heading == 0 {
    if turtle.at == origin { return 1 }
    prove every rounds: Int {
      if rounds >= 1 { after_rounds(self, rounds) != home() }
    } by {
      drifts(self, rounds)
    }

    return none
  }

  // Any other round rotates it about a fixed center, so it's home as soon as its heading is.
  prove every rounds in 1..=6 {
    (after_rounds(self, rounds) == home()) == (rounds * turtle.pose(@angle).degrees % 360 == 0)
  } by {
    circles(self, rounds)
  }

  headings = @angle.lattice.headings
  headings / headings.gcd(turtle.heading)
}

// Returns none if the walk never closes.
pub fn Recipe.closed_walk(self) -> Walk? {
  claim (result is none) == (@rounds_to_close() is none)
  claim if result is some(walk) { walk.recipe == self }

  rounds = try @rounds_to_close()
  var turtle = Turtle {}, strokes = List<Stroke>()
  for round in 0..rounds {
    invariant turtle.pose(@angle) == after_rounds(self, round)
    invariant strokes.map(stroke => stroke.line(@angle)) == lines_of_rounds(self, round)
    invariant leads_to(@angle, strokes, turtle.at)

    spec start = after_rounds(self, round)
    for index, turn in @turns {
      invariant turtle.pose(@angle) == after_list(@angle, @turns[..index], start)
      invariant strokes.map(stroke => stroke.line(@angle))
        == lines_of_rounds(self, round) + lines_of_list(@angle, @turns[..index], start)

      strokes.push(Stroke { from: turtle.at, heading: turtle.heading, steps: index + 1 })
      turtle.advance(index + 1, turn, @angle)
    }
  }

  Walk { recipe: self, rounds, strokes }
}

pub fn Walk.lattice(self) -> Lattice { @recipe.angle.lattice }

pub fn Walk.corners(self) -> List<Point> { @strokes.map(stroke => stroke.from) }

// An edge that's walked twice is listed twice.
pub fn Walk.edges(self) -> List<Edge> {
  claim every edge: Edge {
    result.has(edge) == @strokes.any(stroke => stroke.passes(@recipe.angle, edge, stroke.steps))
  }

  var edges = List<Edge>()
  for index, stroke in @strokes {
    invariant every edge: Edge {
      edges.has(edge) == @strokes[..index].any(done => done.passes(@recipe.angle, edge, done.steps))
    }

    spec earlier = edges
    var at = stroke.from
    for step in 0..stroke.steps {
      invariant Turtle { at, heading: stroke.heading }.pose(@recipe.angle)
        == forward(stroke.line(@recipe.angle).from, step)
      invariant every edge: Edge {
        edges.has(edge) == (earlier.has(edge) or stroke.passes(@recipe.angle, edge, step))
      }

      next = @lattice().moved(at, stroke.heading, 1)
      edges.push(Edge.between(at, next))
      at = next
    }
  }

  edges
}
