import ./samples { ShortList, walk_of }
import ./walk { Angle, Recipe }

fn areas(walk: Walk) -> List<Int> { enclosed_by(walk).map(region => region.cells).sorted() }

test "a hexagon, a square and a triangle are one region each" {
  expect Angle.all.map(angle => areas(walk_of(angle, "L"))) == [[6], [1], [1]]
  expect Angle.all.map(angle => areas(walk_of(angle, "R"))) == [[6], [1], [1]]
}

test "1, 2, 3 makes four rectangles that meet at a point" {
  expect areas(walk_of(:quarter, "LLL")) == [2, 2, 2, 2]
}

// A square or a triangle, and the triangles that it's made of.
data Cell { edges: List<Edge>, triangles: List<Triangle> }

// The cells of a box around the walk. The first is outside the walk.
fn cells_around(walk: Walk) -> List<Cell> {
  xs = Span.over(walk.corners(), corner => corner.x)
  ys = Span.over(walk.corners(), corner => corner.y)
  var cells = List<Cell>()
  for x in xs.low - 1..=xs.high {
    for y in ys.low - 1..=ys.high {
      (a, b) = (Point { x, y }, Point { x: x + 1, y })
      (c, d) = (Point { x: x + 1, y: y + 1 }, Point { x, y: y + 1 })
      (lower, upper) = (Triangle { corner: a, side: 1 }, Triangle { corner: c, side: -1 })
      match walk.lattice() {
        :square => cells.push(Cell { edges: edges_around([a, b, c, d]), triangles: [lower, upper] })
        :triangular => {
          cells.push(Cell { edges: edges_around([a, b, d]), triangles: [lower] })
          cells.push(Cell { edges: edges_around([b, c, d]), triangles: [upper] })
        }
      }
    }
  }

  cells
}

fn edges_around(corners: [Point]) -> List<Edge> {
  List.filled_by(corners.size, i => Edge.between(corners[i], corners[(i + 1) % corners.size]))
}

data Patch { cells: Int = 0, border: List<Edge> = [], triangles: List<Triangle> = [] }

// Puts the edges and the triangles in order, so that equal patches compare equal.
fn Patch.tidied(self) -> Patch {
  Patch {
    cells: @cells,
    border: @border.sorted_by(edge => edge.sum),
    triangles: @triangles.sorted_by(triangle => (triangle.corner, triangle.side)),
  }
}

// Pours paint into each cell in turn, and returns the patch that it covers in each region.
fn flood_fill(walk: Walk) -> List<Patch> {
  walls = Set.of(walk.edges())
  cells = cells_around(walk)
  var cells_by_edge = Map<Edge, List<Int>>()
  for index, cell in cells {
    for edge in cell.edges { cells_by_edge.get_or_insert(edge, []).push(index) }
  }

  var is_painted = List.filled(cells.size, false), found = List<Patch>()
  for start in 0..cells.size {
    var wet: List<Int> = [start], patch = Patch {}
    while wet.pop() is some(index) {
      if is_painted[index] { continue }
      is_painted[index] = true
      patch.cells += 1
      patch.triangles += cells[index].triangles
      for edge in cells[index].edges {
        if walls.has(edge) {
          patch.border.push(edge)
        } else {
          wet += cells_by_edge.get(edge) else panic("it was added")
        }
      }
    }

    if start > 0 and patch.cells > 0 { found.push(patch.tidied()) }
  }

  found
}

test "the regions are those that a flood fill finds" (angle: Angle, turns: ShortList) {
  walk = Recipe { angle, turns }.closed_walk() else return
  found = enclosed_by(walk).map(region => {
    Patch { cells: region.cells, border: region.border, triangles: region.triangles() }.tidied()
  })

  painted = flood_fill(walk)
  expect found.size == painted.size and Set.of(found) == Set.of(painted)
}
