// What room to color means, for every claim that speaks of it. None of this is built.
//
// `may_accept` and `must_accept` judge a region alike, unless the dot is too wide for it by under a
// billionth of a millimeter. Then either answer will do.
part of room

// What every figure that's kept passes: both tests, at the size that it prints in this place.
pub spec fn may_accept(figure: Figure, place: Place, min_width_mm: Int) -> Bool {
  figure.place == place and every region in figure.regions {
    has_area_for(region, figure.walk.lattice(), figure.fit, least_microns(min_width_mm))
      and dot.nearly_fits(region, figure.walk.lattice(), figure.fit, least_microns(min_width_mm))
  }
}

// What may never be refused: a figure that passes both tests and is rich enough. Any figure that
// encloses a region is richer than 0.
pub spec fn must_accept(figure: Figure, place: Place, min_width_mm: Int, richer_than: Int) -> Bool {
  figure.place == place and figure.richness > richer_than and every region in figure.regions {
    has_area_for(region, figure.walk.lattice(), figure.fit, least_microns(min_width_mm))
      and dot.fits(region, figure.walk.lattice(), figure.fit, least_microns(min_width_mm))
  }
}

// The least width less 0.01 mm. These numbers are the rule's own, and not the code's constants, so
// that a slip in those fails the proof.
spec fn least_microns(min_width_mm: Int) -> Int { min_width_mm * 1000 - 10 }

// Four times the region's area divided by its border is at least this width, with no rounding. A
// triangular cell's area is a quarter of the square root of 3, so there both sides are squared.
spec fn has_area_for(region: Region, lattice: Lattice, fit: Fit, microns: Int) -> Bool {
  area = region.cells * fit.step_microns
  needed = microns * region.border.size
  match lattice {
    :square => 4 * area >= needed
    :triangular => area >= 0 and 3 * area * area >= needed * needed
  }
}
