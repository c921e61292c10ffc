// What a set of edges looks like, wherever it is and however it's turned or mirrored.
part congruence_proof, shape_proof

import ./lattice { Edge, Lattice, Point }

pub type Shape { edge_sums: List<Point> }

// Two shapes from one lattice are equal exactly when one drawing could be laid on the other.
pub proof fn equal_when_congruent(lattice: Lattice, a: [Edge], b: [Edge]) {
  claim (Shape(lattice, a) == Shape(lattice, b)) == is_congruent(lattice, sums_of(a), sums_of(b))

  (of_a, of_b) = (Shape(lattice, a).edge_sums, Shape(lattice, b).edge_sums)
  first_positions_agree(lattice, sums_of(a), sums_of(b), of_a, of_b)
}

// Tries the drawing in every position that the lattice allows, and keeps the one that sorts first.
pub fn Shape.new(lattice: Lattice, edges: [Edge]) -> Shape {
  claim is_first_position(lattice, sums_of(edges), result.edge_sums)

  spec drawing = sums_of(edges)
  var positions = List<List<Point>>()
  for heading in 0..lattice.headings {
    invariant positions.size == 2 * heading

    // Each heading adds its mirrored position, and then its upright one.
    invariant every i in 0..positions.size {
      is_position(lattice, drawing, i / 2, i % 2 == 0, positions[i])
    }

    sums = edges.map(edge => lattice.rotated(edge.sum, heading))
    spec upright = sums
    spec mirrored = sums.map(sum => sum.mirrored())
    positions.push(slid_to_origin(sums.map(sum => sum.mirrored())))
    positions.push(slid_to_origin(sums))

    spec added = positions[2 * heading..]
    proof slide_makes_position(lattice, drawing, heading, true, mirrored, added[0])
    proof slide_makes_position(lattice, drawing, heading, false, upright, added[1])
  }

  proof no_position_is_missed(lattice, drawing, positions)
  Shape { edge_sums: positions.min() else panic("a lattice has headings") }
}

fn slid_to_origin(take sums: List<Point>) -> List<Point> {
  claim is_at_origin(result) and is_slid(old sums, result)

  spec given = sums
  sums.sort()
  sums.dedup()
  first = sums.first() else return []

  // Sliding an edge by one step changes its sum by two. An odd shift would change its direction.
  x = first.x.floor_div(2) * 2
  y = first.y.floor_div(2) * 2
  slid = sums.map(sum => Point { x: sum.x - x, y: sum.y - y })
  spec slide = Spot { x: -first.x.floor_div(2), y: -first.y.floor_div(2) }
  proof each_sum_slides(slide, given, sums, slid)
  slid
}
