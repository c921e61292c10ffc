import ./lattice { origin }
import ./samples { ShortList, walk_of }
import ./walk { Angle, Recipe, Walk }

fn figure(angle: Angle, letters: Str) -> Shape {
  Shape(angle.lattice, walk_of(angle, letters).edges())
}

data Restart { x: i8, y: i8, heading: u8, stroke: u8, is_mirrored: Bool }

// Follows the walk's list again, from another place, heading and item.
fn restarted(walk: Walk, restart: Restart) -> List<Edge> {
  Recipe { angle, turns } = walk.recipe
  var at = Point { x: restart.x, y: restart.y }, edges = List<Edge>()
  var heading = angle.lattice.turned(0, restart.heading)
  for stroke in 0..walk.strokes.size {
    index = (stroke + restart.stroke) % turns.size
    for _ in 0..=index {
      next = angle.lattice.moved(at, heading, 1)
      edges.push(Edge.between(at, next))
      at = next
    }

    is_left = (turns[index] is :left) != restart.is_mirrored
    heading = angle.lattice.turned(heading, if is_left { angle.notches } else { -angle.notches })
  }

  edges
}

test "rotation, reflection and starting point make no difference" (
  angle: Angle,
  turns: ShortList,
  restart: Restart,
) {
  walk = Recipe { angle, turns }.closed_walk() else return
  expect Shape(angle.lattice, restarted(walk, restart)) == Shape(angle.lattice, walk.edges())
}

test "drawing a line twice makes no difference" {
  edges = walk_of(:quarter, "LLL").edges()
  expect Shape(:square, edges + edges[..5]) == Shape(:square, edges)
}

test "different figures stay different" {
  expect figure(:quarter, "LLL") != figure(:quarter, "LRR")
  expect figure(:sixth, "L") != figure(:third, "L")
}

test "two edges in a row aren't mistaken for two side by side" {
  east = Point { x: 1, y: 0 }
  first = Edge.between(origin, east)
  in_a_row = Edge.between(east, Point { x: 2, y: 0 })
  beside = Edge.between(Point { x: 0, y: 1 }, Point { x: 1, y: 1 })
  expect Shape(:square, [first, in_a_row]) != Shape(:square, [first, beside])
}
