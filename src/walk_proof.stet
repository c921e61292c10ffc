// What a recipe draws, what it means for it to close, and why one round is enough to tell. None of
// this is built.
part of walk

// A turtle that just follows its recipe, and counts its direction in degrees.
spec data Pose { x: Int, y: Int, degrees: Int }

spec fn home() -> Pose { Pose { x: 0, y: 0, degrees: 0 } }

spec fn forward(pose: Pose, steps: Int) -> Pose {
  (x, y) = match pose.degrees {
    0 => (steps, 0)
    60 | 90 => (0, steps)
    120 => (-steps, steps)
    180 => (-steps, 0)
    240 | 270 => (0, -steps)
    else => (steps, -steps)
  }

  Pose { x: pose.x + x, y: pose.y + y, degrees: pose.degrees }
}

spec fn turned_left(pose: Pose, degrees: Int) -> Pose {
  Pose { x: pose.x, y: pose.y, degrees: (pose.degrees + degrees).floor_mod(360) }
}

spec fn after_move(angle: Angle, from: Pose, steps: Int, turn: Turn) -> Pose {
  turned_left(forward(from, steps), if turn is :left { angle.degrees } else { -angle.degrees })
}

spec fn after_list(angle: Angle, turns: [Turn], from: Pose) -> Pose {
  claim if is_aligned(angle, from) { is_aligned(angle, result) }

  last = turns.last() else return from
  after_move(angle, after_list(angle, turns[..turns.size - 1], from), turns.size, last)
}

spec fn after_rounds(recipe: Recipe, rounds: Int) -> Pose {
  claim is_aligned(recipe.angle, result)

  if rounds <= 0 { return home() }
  after_list(recipe.angle, recipe.turns, after_rounds(recipe, rounds - 1))
}

spec data Line { from: Pose, steps: Int }

spec fn lines_of_list(angle: Angle, turns: [Turn], from: Pose) -> List<Line> {
  if turns.is_empty() { return [] }
  before = turns[..turns.size - 1]
  last = Line { from: after_list(angle, before, from), steps: turns.size }
  lines_of_list(angle, before, from) + [last]
}

spec fn lines_of_rounds(recipe: Recipe, rounds: Int) -> List<Line> {
  if rounds <= 0 { return [] }
  lines_of_rounds(recipe, rounds - 1)
    + lines_of_list(recipe.angle, recipe.turns, after_rounds(recipe, rounds - 1))
}

spec fn Stroke.line(self, angle: Angle) -> Line {
  Line { from: Turtle { at: @from, heading: @heading }.pose(angle), steps: @steps }
}

spec fn Stroke.ends_at(self, angle: Angle, point: Point) -> Bool {
  end = forward(@line(angle).from, @steps)
  end.x == point.x and end.y == point.y
}

// One of the stroke's first `steps` steps goes along the edge.
spec fn Stroke.passes(self, angle: Angle, edge: Edge, steps: Int) -> Bool {
  if steps <= 0 { return false }
  (from, to) = (forward(@line(angle).from, steps - 1), forward(@line(angle).from, steps))
  (edge.sum.x == from.x + to.x and edge.sum.y == from.y + to.y) or @passes(angle, edge, steps - 1)
}

// The strokes go from the origin to `end`, and each begins where the one before it ends.
spec fn leads_to(angle: Angle, strokes: [Stroke], end: Point) -> Bool {
  last = strokes.last() else return end == origin
  strokes[0].from == origin
    and last.ends_at(angle, end)
    and every next in 1..strokes.size { strokes[next - 1].ends_at(angle, strokes[next].from) }
}

spec fn degrees_between_axes(angle: Angle) -> Int {
  if angle is :quarter { 90 } else { 60 }
}

spec fn is_aligned(angle: Angle, pose: Pose) -> Bool {
  if angle is :quarter {
    pose.degrees is 0 | 90 | 180 | 270
  } else {
    pose.degrees is 0 | 60 | 120 | 180 | 240 | 300
  }
}

spec fn Turtle.pose(self, angle: Angle) -> Pose {
  Pose { x: @at.x, y: @at.y, degrees: @heading * degrees_between_axes(angle) }
}

// Where a trip that leads from home to `trip` ends, if it starts at `from` instead.
spec fn followed_by(angle: Angle, from: Pose, trip: Pose) -> Pose {
  end = forward(turned_left(forward(from, trip.x), degrees_between_axes(angle)), trip.y)
  Pose { x: end.x, y: end.y, degrees: (from.degrees + trip.degrees).floor_mod(360) }
}

proof fn move_is_rigid(angle: Angle, from: Pose, trip: Pose, steps: Int, turn: Turn) {
  require is_aligned(angle, from), is_aligned(angle, trip)
  claim after_move(angle, followed_by(angle, from, trip), steps, turn)
    == followed_by(angle, from, after_move(angle, trip, steps, turn))
}

// A list makes the same trip wherever it starts.
proof fn list_is_rigid(angle: Angle, turns: [Turn], from: Pose) {
  require is_aligned(angle, from)
  claim after_list(angle, turns, from) == followed_by(angle, from, after_list(angle, turns, home()))

  if turns.last() is some(last) {
    before = turns[..turns.size - 1]
    list_is_rigid(angle, before, from)
    move_is_rigid(angle, from, after_list(angle, before, home()), turns.size, last)
  }
}

proof fn next_round(recipe: Recipe, rounds: Int) {
  require rounds >= 0
  claim after_rounds(recipe, rounds + 1)
    == followed_by(recipe.angle, after_rounds(recipe, rounds), after_rounds(recipe, 1))

  list_is_rigid(recipe.angle, recipe.turns, after_rounds(recipe, rounds))
}

// If a round keeps the heading, every round adds the same offset.
proof fn drifts(recipe: Recipe, rounds: Int) {
  require rounds >= 0, after_rounds(recipe, 1).degrees == 0
  claim after_rounds(recipe, rounds) == Pose {
    x: rounds * after_rounds(recipe, 1).x,
    y: rounds * after_rounds(recipe, 1).y,
    degrees: 0,
  }

  if rounds > 0 {
    drifts(recipe, rounds - 1)
    next_round(recipe, rounds - 1)
  }
}

// If a round changes the heading, the turtle is home whenever its heading is.
proof fn circles(recipe: Recipe, rounds: Int) {
  require 1 <= rounds <= 6, after_rounds(recipe, 1).degrees != 0
  claim (after_rounds(recipe, rounds) == home())
    == (rounds * after_rounds(recipe, 1).degrees % 360 == 0)

  next_round(recipe, 1)
  next_round(recipe, 2)
  next_round(recipe, 3)
  next_round(recipe, 4)
  next_round(recipe, 5)
}
