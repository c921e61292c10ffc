// Why two drawings have the same Shape exactly when they're congruent. None of this is built.
part of shape

spec fn is_slid_by(slide: Spot, a: [Point], b: [Point]) -> Bool {
  (every from in a {
    any to in b { slid_by(slide, spot(from)) == spot(to) }
  })
    and (every to in b {
      any from in a { slid_by(slide, spot(from)) == spot(to) }
    })
}

spec fn is_slid(a: [Point], b: [Point]) -> Bool {
  any slide: Spot { is_slid_by(slide, a, b) }
}

proof fn each_sum_slides(slide: Spot, drawing: [Point], sorted: [Point], slid: [Point]) {
  require every sum in drawing { sorted.has(sum) }, every sum in sorted { drawing.has(sum) }
  require slid.size == sorted.size
  require every i in 0..sorted.size { slid_by(slide, spot(sorted[i])) == spot(slid[i]) }
  claim is_slid_by(slide, drawing, slid)
}

// The sums are in order with no repeats, and the first is as near to the origin as it can slide.
spec fn is_at_origin(sums: [Point]) -> Bool {
  first = sums.first() else return true
  0 <= first.x <= 1 and 0 <= first.y <= 1 and sums.strictly_sorted((a, b) => a < b)
}

spec fn is_position(
  lattice: Lattice,
  drawing: [Point],
  notches: Int,
  is_mirrored: Bool,
  sums: [Point],
) -> Bool {
  opaque

  is_at_origin(sums) and any slide: Spot {
    Motion { notches, is_mirrored, slide }.lays(lattice, drawing, sums)
  }
}

// Of all the ways to lay the drawing at the origin, this one sorts first.
spec fn is_first_position(lattice: Lattice, drawing: [Point], sums: List<Point>) -> Bool {
  is_at_origin(sums) and is_congruent(lattice, drawing, sums) and every other: List<Point> {
    if is_at_origin(other) and is_congruent(lattice, drawing, other) { not other < sums }
  }
}

proof fn slide_makes_position(
  lattice: Lattice,
  drawing: [Point],
  notches: Int,
  is_mirrored: Bool,
  moved: [Point],
  sums: [Point],
) {
  require 0 <= notches < lattice.headings, is_at_origin(sums), is_slid(moved, sums)
  require moved.size == drawing.size
  require every i in 0..drawing.size {
    spot(moved[i]) == oriented(lattice, spot(drawing[i]), notches, is_mirrored)
  }

  claim is_position(lattice, drawing, notches, is_mirrored, sums)
}

// Sliding keeps the sums in order, so only one slide brings the first of them to the origin.
proof fn one_slide_fits(
  lattice: Lattice,
  drawing: [Point],
  motion: Motion,
  slide: Spot,
  a: [Point],
  b: [Point],
) {
  require is_at_origin(a), motion.lays(lattice, drawing, a)
  require is_at_origin(b), Motion { ..motion, slide }.lays(lattice, drawing, b)
  claim a == b

  same_members_sorted(a, b, (left, right) => left < right)
}

proof fn no_position_is_missed(lattice: Lattice, drawing: [Point], positions: [List<Point>]) {
  require positions.size == 2 * lattice.headings
  require every i in 0..positions.size {
    is_position(lattice, drawing, i / 2, i % 2 == 0, positions[i])
  }

  claim every sums in positions { is_at_origin(sums) and is_congruent(lattice, drawing, sums) }
  claim every sums: List<Point> {
    if is_at_origin(sums) and is_congruent(lattice, drawing, sums) { positions.has(sums) }
  }

  prove every sums: List<Point> {
    every motion: Motion {
      if is_at_origin(sums) and motion.lays(lattice, drawing, sums) { positions.has(sums) }
    }
  } by {
    spec tried = positions[2 * motion.notches + (if motion.is_mirrored { 0 } else { 1 })]
    prove every slide: Spot {
      if Motion { ..motion, slide }.lays(lattice, drawing, tried) { sums == tried }
    } by {
      one_slide_fits(lattice, drawing, motion, slide, sums, tried)
    }
  }
}

proof fn first_positions_agree(
  lattice: Lattice,
  a: [Point],
  b: [Point],
  of_a: List<Point>,
  of_b: List<Point>,
) {
  require is_first_position(lattice, a, of_a), is_first_position(lattice, b, of_b)
  claim (of_a == of_b) == is_congruent(lattice, a, b)

  // Congruent drawings have the same positions.
  congruence_is_symmetric(lattice, a, b)
  congruence_is_transitive(lattice, a, b, of_b)  // So of_a sorts no later than of_b.
  congruence_is_transitive(lattice, b, a, of_a)

  // Drawings that share a position are congruent by way of it.
  congruence_is_symmetric(lattice, b, of_b)
  congruence_is_transitive(lattice, a, of_b, b)  // This applies if of_a is of_b.
}
