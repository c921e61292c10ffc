// A closed walk that's fit to color, and how rich it is.
import ./regions { Region, enclosed_by }
import ./scale { Fit }
import ./shape { Shape }
import ./walk { Walk }

pub data Figure {
  walk: Walk,
  shape: Shape,
  fit: Fit,
  regions: List<Region>,
  shape_count: Int,  // how many different shapes the regions have
  richness: Int,
}

// Returns none if any region would print too small to color, or if the figure isn't rich enough.
pub fn Figure.of(walk: Walk, min_width_mm: Int, richer_than: Int = 0) -> Figure? {
  lattice = walk.lattice()
  fit = scale.best_fit(lattice, walk.corners())
  var regions = List<Region>()
  for region in enclosed_by(walk) {
    if not scale.can_color(region, lattice, fit, min_width_mm) { return none }
    regions.push(region)
  }

  // Comparing shapes is the slow part, and most figures would lose even if all of theirs differed.
  if richness_of(regions.size, regions.size) <= richer_than { return none }

  shape_count = Set.of(regions.map(region => Shape(lattice, region.border))).size
  richness = richness_of(regions.size, shape_count)
  if richness <= richer_than { return none }
  Figure { walk, shape: Shape(lattice, walk.edges()), fit, regions, shape_count, richness }
}

// Regions alone would favor plain grids, and shapes alone would favor figures with little symmetry.
fn richness_of(region_count: Int, shape_count: Int) -> Int { region_count * shape_count }
