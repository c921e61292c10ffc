import ./samples { ShortList, walk_of }
import ./walk { Angle, Recipe }

fn areas(walk: Walk) -> List<Int> { enclosed_by(walk).map(region => region.cells).sorted() }

test "a hexagon, a square and a triangle are one region each" {
  expect Angle.all.map(angle => areas(walk_of(angle, "L"))) == [[6], [1], [1]]
  expect Angle.all.map(angle => areas(walk_of(angle, "R"))) == [[6], [1], [1]]
}

test "1, 2, 3 makes four rectangles that meet at a point" {
  expect areas(walk_of(:quarter, "LLL")) == [2, 2, 2, 2]
}

// The cells of a box around the walk, each as its edges. The first is outside the walk.
fn cells_around(walk: Walk) -> List<List<Edge>> {
  xs = Span.over(walk.corners(), corner => corner.x)
  ys = Span.over(walk.corners(), corner => corner.y)
  var cells = List<List<Edge>>()
  for x in xs.low - 1..=xs.high {
    for y in ys.low - 1..=ys.high {
      (a, b) = (Point { x, y }, Point { x: x + 1, y })
      (c, d) = (Point { x: x + 1, y: y + 1 }, Point { x, y: y + 1 })
      match walk.lattice() {
        :square => cells.push(edges_around([a, b, c, d]))
        :triangular => cells += [edges_around([a, b, d]), edges_around([b, c, d])]
      }
    }
  }

  cells
}

fn edges_around(corners: [Point]) -> List<Edge> {
  List.filled_by(corners.size, i => Edge.between(corners[i], corners[(i + 1) % corners.size]))
}

// Pours paint into each cell in turn. Returns each region's area and the length of its border.
fn flood_fill(walk: Walk) -> List<(Int, Int)> {
  walls = Set.of(walk.edges())
  cells = cells_around(walk)
  var cells_by_edge = Map<Edge, List<Int>>()
  for index, cell in cells {
    for edge in cell { cells_by_edge.get_or_insert(edge, []).push(index) }
  }

  var is_painted = List.filled(cells.size, false), found = List<(Int, Int)>()
  for start in 0..cells.size {
    var wet: List<Int> = [start], area = 0, border = 0
    while wet.pop() is some(index) {
      if is_painted[index] { continue }
      is_painted[index] = true
      area += 1
      for edge in cells[index] {
        if walls.has(edge) {
          border += 1
        } else {
          wet += cells_by_edge.get(edge) else panic("it was added")
        }
      }
    }

    if start > 0 and area > 0 { found.push((area, border)) }
  }

  found.sorted()
}

test "the regions are those that a flood fill finds" (angle: Angle, turns: ShortList) {
  walk = Recipe { angle, turns }.closed_walk() else return
  expect enclosed_by(walk).map(region => (region.cells, region.border.size)).sorted()
    == flood_fill(walk)
}
