// Whether a round dot fits somewhere in a region, at its printed size.
//
// It looks for a center in each of the region's triangles, and quarters a triangle until a corner
// will do or one line rules all of it out. So no grid limits where the center may be.
part dot_proof

import ./lattice { Edge, Lattice, Point, Triangle }
import ./regions { Region }
import ./scale { Fit }

// Lengths here are whole ticks, which are small enough that halving a step stays exact.
const ticks_per_micron = 1 << 40

// A dot that's too wide by this much, under a billionth of a millimeter, may be taken to fit. That
// ends the quartering when a dot fits exactly, at a center that no corner ever lands on.
const slack = 1 << 20

// Looks for a place for a dot that's this many microns across.
pub fn finds_place(region: Region, lattice: Lattice, fit: Fit, microns: Int) -> Bool {
  claim if result { nearly_fits(region, lattice, fit, microns) }
  claim if fits(region, lattice, fit, microns) { result }

  step = fit.step_microns * ticks_per_micron
  width = microns * ticks_per_micron
  border = Border { lattice, edges: region.border, step }
  region.triangles().any(triangle => border.has_center_in(enlarged(triangle, step), width))
}

fn enlarged(triangle: Triangle, step: Int) -> Triangle {
  Triangle { corner: Point { x, y }, side } = triangle
  Triangle { corner: Point { x: x * step, y: y * step }, side: side * step }
}

// A region's lines, and the printed length of each.
data Border { lattice: Lattice, edges: [Edge], step: Int } where step > 0

fn Border.has_center_in(self, triangle: Triangle, width: Int) -> Bool {
  claim if result {
    any center: Spot {
      center.lies_in(triangle) and center.is_clear(@lattice, @edges, @step, width - slack)
    }
  }

  claim if not result {
    every center: Spot {
      if center.lies_in(triangle) { not center.is_clear(@lattice, @edges, @step, width) }
    }
  }

  if @edges.any(edge => @rules_out(edge, triangle, width)) { return false }
  if not @edges.any(edge => @cuts(edge, triangle.corner, width - slack)) {
    prove spot(triangle.corner).lies_in(triangle)
    return true
  }

  quarters(triangle).any(quarter => @has_center_in(quarter, width))
}

// The centers that are too near an edge make a convex patch, so it's enough to try the corners.
fn Border.rules_out(self, edge: Edge, triangle: Triangle, width: Int) -> Bool {
  claim every center: Spot {
    if result and center.lies_in(triangle) { center.is_cut(@lattice, edge, @step, width) }
  } by {
    cut_within(center, triangle, @lattice, edge, @step, width)
  }

  Triangle { corner, side } = triangle
  @cuts(edge, corner, width)
    and @cuts(edge, Point { x: corner.x + side, y: corner.y }, width)
    and @cuts(edge, Point { x: corner.x, y: corner.y + side }, width)
}

// Whether the edge goes through a dot with this center. One that only touches it doesn't.
fn Border.cuts(self, edge: Edge, center: Point, width: Int) -> Bool {
  claim result == spot(center).is_cut(@lattice, edge, @step, width) by {
    cut_when_near(spot(center), @lattice, edge, @step, width)
  }

  // Twice the way from the edge's middle to the center.
  x = 2 * i128(center.x) - i128(edge.sum.x) * @step
  y = 2 * i128(center.y) - i128(edge.sum.y) * @step

  // Four times how far that goes along the edge, and the square of four times how far across it.
  (along, across_squared) = match (@lattice, edge.sum.x % 2 != 0, edge.sum.y % 2 != 0) {
    (:square, true, _) => (2 * x, 4 * y * y)
    (:square, false, _) => (2 * y, 4 * x * x)
    (:triangular, _, false) => (2 * x + y, 3 * y * y)
    (:triangular, false, true) => (x + 2 * y, 3 * x * x)
    (:triangular, true, true) => (y - x, 3 * (x + y) * (x + y))
  }

  past_end = max(along.abs() - 2 * i128(@step), 0)
  prove (x, y) == spot(center).from_middle(edge, @step)
  prove across_squared == hypotenuse_squared(@lattice, 0, spot(center).aside(@lattice, edge, @step))
  width > 0 and past_end * past_end + across_squared < 4 * i128(width) * width
}

fn quarters(triangle: Triangle) -> [Triangle; 4] {
  // A step can be halved 40 times. By then a triangle is far smaller than the slack, so an edge
  // that cuts the smaller dot at one corner rules it out.
  require triangle.side % 2 == 0
  claim every center: Spot {
    center.lies_in(triangle) == any quarter in result { center.lies_in(quarter) }
  }

  Point { x, y } = triangle.corner
  side = triangle.side / 2
  [
    Triangle { corner: Point { x: x + side, y: y + side }, side: -side },
    Triangle { corner: Point { x, y }, side },
    Triangle { corner: Point { x: x + side, y }, side },
    Triangle { corner: Point { x, y: y + side }, side },
  ]
}
