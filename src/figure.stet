// A closed walk that's fit to color, and how rich it is.
import ./lattice { Lattice }
import ./regions { Region, enclosed_by }
import ./room
import ./scale { Fit, Place }
import ./shape { Shape, equal_when_congruent, is_congruent, sums_of }
import ./walk { Walk }

pub type Figure {
  pub readonly walk: Walk,
  pub readonly place: Place,
  pub readonly drawing: Drawing,
  pub readonly fit: Fit,
  pub readonly regions: List<Region>,
  pub readonly shape_count: Int,  // how many different shapes the regions have
  pub readonly richness: Int,
}
  // The walk and its place decide the rest, so a claim about every Figure covers every closed walk.
  claim @drawing.lattice == @walk.lattice()
  claim @drawing.shape == Shape(@walk.lattice(), @walk.edges())
  claim @fit == scale.best_fit(@walk.lattice(), @walk.corners(), @place)
  claim @regions == enclosed_by(@walk).remaining()
  claim @shape_count == count_shapes(@walk.lattice(), @regions)
  claim @richness == @regions.size * @shape_count

// What two figures share if they're the same. A Shape only means something on its own lattice.
// The shape is first so that it's compared first, since a search's figures all have one lattice.
pub data Drawing { shape: Shape, lattice: Lattice }

fn Drawing.of(walk: Walk) -> Drawing {
  Drawing { shape: Shape(walk.lattice(), walk.edges()), lattice: walk.lattice() }
}

// Two figures count as the same exactly when one's lines could be laid on the other's.
pub proof fn same_when_congruent(a: Figure, b: Figure, lattice: Lattice) {
  require a.walk.lattice() == lattice, b.walk.lattice() == lattice
  require Shape(lattice, a.walk.edges()) returns _, Shape(lattice, b.walk.edges()) returns _
  claim (a.drawing == b.drawing)
    == is_congruent(lattice, sums_of(a.walk.edges()), sums_of(b.walk.edges()))

  equal_when_congruent(lattice, a.walk.edges(), b.walk.edges())
}

// Returns none if any region would print too small to color, or if the figure isn't rich enough.
pub fn Figure.of(
  walk: Walk,
  min_width_mm: Int,
  richer_than: Int = 0,
  place: Place = :own_page,
) -> Figure? {
  claim if result is some(figure) {
    figure.walk == walk and figure.place == place and figure.richness > richer_than
  }

  claim if result is some(figure) and min_width_mm >= 1 {
    room.may_accept(figure, place, min_width_mm)
  }

  // The shortcuts never refuse a figure that's rich enough and passes both tests.
  claim if result is none and min_width_mm >= 0 {
    every figure: Figure {
      if figure.walk == walk {
        not room.must_accept(figure, place, min_width_mm, richer_than)
      }
    }
  }

  lattice = walk.lattice()
  fit = scale.best_fit(lattice, walk.corners(), place)
  var regions = List<Region>()
  for region in enclosed_by(walk) {
    if not room.passes_area_test(region, lattice, fit, min_width_mm) { return none }
    regions.push(region)
  }

  // Comparing shapes is the slow part, and most figures would lose even if all of theirs differed.
  if richness_of(regions.size, regions.size) <= richer_than { return none }

  shape_count = count_shapes(lattice, regions)
  richness = richness_of(regions.size, shape_count)
  if richness <= richer_than { return none }

  // Trying the dot comes last, since few figures get this far.
  if not regions.all(region => room.passes_dot_test(region, lattice, fit, min_width_mm)) {
    return none
  }

  Figure { walk, place, drawing: Drawing.of(walk), fit, regions, shape_count, richness }
}

// Such as "13 regions in 3 shapes".
pub fn Figure.regions_in_shapes(self) -> Text {
  regions = @regions.size.with_noun("region", "regions")
  shapes = @shape_count.with_noun("shape", "shapes")
  "{regions} in {shapes}"
}

fn count_shapes(lattice: Lattice, regions: [Region]) -> Int {
  claim result <= regions.size

  Set.of(regions.map(region => Shape(lattice, region.border))).size
}

// Regions alone would favor plain grids, and shapes alone would favor figures with little symmetry.
fn richness_of(region_count: Int, shape_count: Int) -> Int { region_count * shape_count }
