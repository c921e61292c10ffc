// What a set of edges looks like, wherever it is and however it's turned or mirrored.
import ./lattice { Edge, Lattice, Point }

// Two shapes from one lattice are equal exactly when one drawing could be laid on the other.
pub type Shape { edge_sums: List<Point> }

// Tries the drawing in every position that the lattice allows, and keeps the one that sorts first.
pub fn Shape.new(lattice: Lattice, edges: [Edge]) -> Shape {
  var positions = List<List<Point>>()
  for heading in 0..lattice.headings {
    sums = edges.map(edge => lattice.rotated(edge.sum, heading))
    positions.push(slid_to_origin(sums.map(sum => sum.mirrored())))
    positions.push(slid_to_origin(sums))
  }

  Shape { edge_sums: positions.min() else panic("a lattice has headings") }
}

fn slid_to_origin(take sums: List<Point>) -> List<Point> {
  sums.sort()
  sums.dedup()
  first = sums.first() else return []

  // Sliding an edge by one step changes its sum by two. An odd shift would change its direction.
  x = first.x.floor_div(2) * 2
  y = first.y.floor_div(2) * 2
  sums.map(sum => Point { x: sum.x - x, y: sum.y - y })
}
