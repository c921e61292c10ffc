// Whether a region has room to color at its printed size. It has to pass two tests, the area test
// and the dot test. room_proof.stet says what that means for a whole figure.
part room_proof

import ./dot
import ./figure { Figure }
import ./lattice { Lattice }
import ./regions { Region }
import ./scale { Fit, Place, microns_per_mm }

// How far under the least width a region may be, by either test, so that rounding a step down
// doesn't lose a figure.
const allowance_microns = 10

// This takes a region's width to be four times its area divided by its border. For a square, a
// triangle or a hexagon that's the largest dot that fits inside. It catches a long sliver.
pub fn passes_area_test(region: Region, lattice: Lattice, fit: Fit, min_width_mm: Int) -> Bool {
  claim if min_width_mm >= 1 and result {
    has_area_for(region, lattice, fit, least_microns(min_width_mm))
  }

  claim if has_area_for(region, lattice, fit, least_microns(min_width_mm)) { result }

  area = i128(region.cells) * fit.step_microns
  needed = (i128(min_width_mm) * microns_per_mm - allowance_microns) * region.border.size
  match lattice {
    :square => 4 * area >= needed
    // The first comparison turns away a width that's too large to square.
    :triangular => 2 * area >= needed and 3 * area * area >= needed * needed
  }
}

// Whether a round dot fits somewhere inside. This is much the slower test.
pub fn passes_dot_test(region: Region, lattice: Lattice, fit: Fit, min_width_mm: Int) -> Bool {
  claim if result {
    dot.nearly_fits(region, lattice, fit, least_microns(min_width_mm))
  }

  claim if dot.fits(region, lattice, fit, least_microns(min_width_mm)) { result }

  dot.finds_place(region, lattice, fit, min_width_mm * microns_per_mm - allowance_microns)
}
