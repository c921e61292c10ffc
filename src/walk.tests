import ./samples { ShortList, recipe_of, walk_of }

test "one step makes a hexagon, a square or a triangle" {
  expect Angle.all.map(angle => walk_of(angle, "L").rounds) == [6, 4, 3]
}

test "the classic square spirolaterals close unless their length is a multiple of four" {
  rounds = List.filled_by(8, index => recipe_of(:quarter, "R".repeat(index + 1)).rounds_to_close())
  expect rounds == [4, 2, 4, none, 4, 2, 4, none]
}

test "a golygon closes in one round" {
  expect recipe_of(:quarter, "LLLRLLLR").rounds_to_close() == 1
}

test "two steps make a rectangle" {
  corners = walk_of(:quarter, "LL").corners().map(corner => (corner.x, corner.y))
  expect corners == [(0, 0), (1, 0), (1, 2), (0, 2)]
}

// A turtle that knows only sines and cosines.
fn rounds_by_trigonometry(recipe: Recipe) -> Int? {
  var x = 0.0, y = 0.0, degrees = 0
  for round in 1..=24 {
    for index, turn in recipe.turns {
      x += F64(index + 1) * F64(degrees).to_radians().cos()
      y += F64(index + 1) * F64(degrees).to_radians().sin()
      degrees += if turn is :left { recipe.angle.degrees } else { -recipe.angle.degrees }
    }

    if x.abs() + y.abs() < 0.001 and degrees % 360 == 0 { return round }
  }

  none
}

test "closure agrees with a turtle that uses trigonometry" (angle: Angle, turns: ShortList) {
  recipe = Recipe { angle, turns }
  expect recipe.rounds_to_close() == rounds_by_trigonometry(recipe)
}

test "a closed walk's strokes join up in a loop" (angle: Angle, turns: ShortList) {
  walk = Recipe { angle, turns }.closed_walk() else return
  expect walk.strokes.size == walk.rounds * turns.size
  for index, stroke in walk.strokes {
    next = walk.strokes[(index + 1) % walk.strokes.size]
    expect angle.lattice.moved(stroke.from, stroke.heading, stroke.steps) == next.from
  }
}
