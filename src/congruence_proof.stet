// What it means to lay one drawing on another. None of this is built.
//
// A drawing is a list of edges' sums, in any order and with any repeats.
part of shape

pub spec fn sums_of(edges: [Edge]) -> List<Point> { edges.map(edge => edge.sum) }

// A point whose coordinates can't overflow.
spec data Spot { x: Int, y: Int }

spec fn spot(point: Point) -> Spot { Spot { x: point.x, y: point.y } }

// Turns a drawing to the left, perhaps mirrors it, and then slides it by whole steps.
spec data Motion { notches: Int, is_mirrored: Bool, slide: Spot }

spec fn turned_once(lattice: Lattice, at: Spot) -> Spot {
  Spot { x: -at.y, y: if lattice is :square { at.x } else { at.x + at.y } }
}

spec fn turned(lattice: Lattice, at: Spot, notches: Int) -> Spot {
  if notches <= 0 { at } else { turned_once(lattice, turned(lattice, at, notches - 1)) }
}

spec fn slid_by(slide: Spot, sum: Spot) -> Spot {
  Spot { x: sum.x + 2 * slide.x, y: sum.y + 2 * slide.y }
}

spec fn oriented(lattice: Lattice, sum: Spot, notches: Int, is_mirrored: Bool) -> Spot {
  Spot { x, y } = turned(lattice, sum, notches)
  if is_mirrored { Spot { x: y, y: x } } else { Spot { x, y } }
}

spec fn Motion.takes(self, lattice: Lattice, from: Point, to: Point) -> Bool {
  opaque

  slid_by(@slide, oriented(lattice, spot(from), @notches, @is_mirrored)) == spot(to)
}

spec fn Motion.lays(self, lattice: Lattice, a: [Point], b: [Point]) -> Bool {
  0 <= @notches < lattice.headings
    and (every from in a {
      any to in b { @takes(lattice, from, to) }
    })
    and (every to in b {
      any from in a { @takes(lattice, from, to) }
    })
}

pub spec fn is_congruent(lattice: Lattice, a: [Point], b: [Point]) -> Bool {
  opaque

  any motion: Motion { motion.lays(lattice, a, b) }
}

spec fn wrapped(lattice: Lattice, notches: Int) -> Int {
  if lattice is :square { notches.floor_mod(4) } else { notches.floor_mod(6) }
}

spec fn Motion.undone(self, lattice: Lattice) -> Motion {
  notches = wrapped(lattice, if @is_mirrored { @notches } else { -@notches })
  slide = oriented(lattice, Spot { x: -@slide.x, y: -@slide.y }, notches, @is_mirrored)
  Motion { notches, is_mirrored: @is_mirrored, slide }
}

spec fn Motion.followed_by(self, lattice: Lattice, next: Motion) -> Motion {
  carried = oriented(lattice, @slide, next.notches, next.is_mirrored)
  Motion {
    notches: wrapped(lattice, @notches + (if @is_mirrored { -next.notches } else { next.notches })),
    is_mirrored: @is_mirrored != next.is_mirrored,
    slide: Spot { x: carried.x + next.slide.x, y: carried.y + next.slide.y },
  }
}

proof fn undoing_takes_back(lattice: Lattice, motion: Motion, from: Point, to: Point) {
  require 0 <= motion.notches < lattice.headings, motion.takes(lattice, from, to)
  claim motion.undone(lattice).takes(lattice, to, from) by { cases motion.notches }
}

proof fn motions_add_up(
  lattice: Lattice,
  first: Motion,
  next: Motion,
  a: Point,
  b: Point,
  c: Point,
) {
  require 0 <= first.notches < lattice.headings, first.takes(lattice, a, b)
  require 0 <= next.notches < lattice.headings, next.takes(lattice, b, c)
  claim first.followed_by(lattice, next).takes(lattice, a, c) by {
    cases first.notches
    cases next.notches
  }
}

proof fn congruence_is_symmetric(lattice: Lattice, a: [Point], b: [Point]) {
  claim if is_congruent(lattice, a, b) { is_congruent(lattice, b, a) }

  prove every motion: Motion {
    if motion.lays(lattice, a, b) { motion.undone(lattice).lays(lattice, b, a) }
  } by {
    prove every from in a {
      every to in b {
        if motion.takes(lattice, from, to) { motion.undone(lattice).takes(lattice, to, from) }
      }
    } by {
      undoing_takes_back(lattice, motion, from, to)
    }
  }
}

proof fn layings_add_up(
  lattice: Lattice,
  first: Motion,
  next: Motion,
  a: [Point],
  b: [Point],
  c: [Point],
) {
  require first.lays(lattice, a, b), next.lays(lattice, b, c)
  claim is_congruent(lattice, a, c)

  both = first.followed_by(lattice, next)
  prove every from in a {
    every via in b {
      every to in c {
        if first.takes(lattice, from, via) and next.takes(lattice, via, to) {
          both.takes(lattice, from, to)
        }
      }
    }
  } by {
    motions_add_up(lattice, first, next, from, via, to)
  }
}

proof fn congruence_is_transitive(lattice: Lattice, a: [Point], b: [Point], c: [Point]) {
  claim if is_congruent(lattice, a, b) and is_congruent(lattice, b, c) {
    is_congruent(lattice, a, c)
  }

  prove every first: Motion {
    every next: Motion {
      if first.lays(lattice, a, b) and next.lays(lattice, b, c) { is_congruent(lattice, a, c) }
    }
  } by {
    layings_add_up(lattice, first, next, a, b, c)
  }
}
