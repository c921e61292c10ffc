// How large a figure prints.
//
// Lengths on paper are whole microns, so that equal figures get the same verdict even at the limit.
import ./lattice { Heading, Lattice, Point, Span }

pub const microns_per_mm = 1000

// Where a figure prints, and the side of the square that it's enlarged to fill there.
pub table Place | frame_mm: Int {
  own_page      | 180
  cover         | 120
}

pub const million = 1_000_000
const row_height = 866_025  // half the square root of 3, in millionths

// Where the corners land when turned to a heading, in millionths of a step, with y going up.
pub fn on_paper(lattice: Lattice, corners: [Point], heading: Heading) -> List<Point> {
  corners.map(corner => {
    Point { x, y } = lattice.rotated(corner, heading)
    match lattice {
      :square => Point { x: x * million, y: y * million }
      :triangular => Point { x: x * million + y * (million / 2), y: y * row_height }
    }
  })
}

// The heading that a figure's x axis is turned to, and the printed length of one step.
pub data Fit { heading: Heading, step_microns: Int }

// Turns the figure to where it prints largest, so its size doesn't depend on how it was drawn.
pub fn best_fit(lattice: Lattice, corners: [Point], place: Place = :own_page) -> Fit {
  claim result.heading < lattice.headings
  claim fits_frame(lattice, corners, place, result.heading, result.step_microns)

  // It would fit no larger at any heading. The other half of them are these upside down.
  claim every heading in 0..lattice.headings / 2 {
    not fits_frame(lattice, corners, place, heading, result.step_microns + 1)
  }

  fits = List.filled_by(lattice.headings / 2, heading => fit_at(lattice, corners, place, heading))
  fits.max_by(fit => fit.step_microns) else panic("a lattice has headings")
}

fn fit_at(lattice: Lattice, corners: [Point], place: Place, heading: Heading) -> Fit {
  claim result.heading == heading and result.step_microns >= 0
  claim every microns: Int {
    if microns >= 0 {
      fits_frame(lattice, corners, place, heading, microns) == (microns <= result.step_microns)
    }
  }

  points = on_paper(lattice, corners, heading)
  width = Span.over(points, point => point.x).length()
  height = Span.over(points, point => point.y).length()
  prove every microns: Int {
    if microns >= 0 and fits_frame(lattice, corners, place, heading, microns) {
      max(width * microns, height * microns) <= place.frame_mm * microns_per_mm * million
    }
  }

  Fit { heading, step_microns: place.frame_mm * microns_per_mm * million / max(width, height) }
}

// No two corners print more than 180 mm apart, or 120 mm on the cover, across the page or down it.
pub spec fn fits_frame(
  lattice: Lattice,
  corners: [Point],
  place: Place,
  heading: Heading,
  step_microns: Int,
) -> Bool {
  points = on_paper(lattice, corners, heading)
  side_microns = if place is :cover { 120_000 } else { 180_000 }
  every a in points {
    every b in points {
      max(a.x - b.x, a.y - b.y) * step_microns <= side_microns * million
    }
  }
}
