// How large a figure prints, and so whether its regions can be colored.
//
// Lengths on paper are whole microns, so that equal figures get the same verdict even at the limit.
import ./lattice { Heading, Lattice, Point, Span }
import ./regions { Region }

pub const microns_per_mm = 1000
pub const frame_mm = 180  // the side of the square that a figure is enlarged to fill

pub const million = 1_000_000
const row_height = 866_025  // half the square root of 3, in millionths

// Where the corners land when turned to a heading, in millionths of a step, with y going up.
pub fn on_paper(lattice: Lattice, corners: [Point], heading: Heading) -> List<Point> {
  corners.map(corner => {
    Point { x, y } = lattice.rotated(corner, heading)
    match lattice {
      :square => Point { x: x * million, y: y * million }
      :triangular => Point { x: x * million + y * (million / 2), y: y * row_height }
    }
  })
}

// The heading that a figure's x axis is turned to, and the printed length of one step.
pub data Fit { heading: Heading, step_microns: Int }

// Turns the figure to where it prints largest, so its size doesn't depend on how it was drawn.
pub fn best_fit(lattice: Lattice, corners: [Point]) -> Fit {
  fits = List.filled_by(lattice.headings / 2, heading => fit_at(lattice, corners, heading))
  fits.max_by(fit => fit.step_microns) else panic("a lattice has headings")
}

fn fit_at(lattice: Lattice, corners: [Point], heading: Heading) -> Fit {
  points = on_paper(lattice, corners, heading)
  width = Span.over(points, point => point.x).length()
  height = Span.over(points, point => point.y).length()
  Fit { heading, step_microns: frame_mm * microns_per_mm * million / max(width, height) }
}

// A region's width is four times its area divided by its border. For a square, a triangle or a
// hexagon that's the largest dot that fits inside. Unlike area alone, it catches a long sliver.
pub fn can_color(region: Region, lattice: Lattice, fit: Fit, min_width_mm: Int) -> Bool {
  cell_area = match lattice {
    :square => million
    :triangular => row_height / 2
  }

  4 * region.cells * cell_area * fit.step_microns / (region.border.size * million * microns_per_mm)
    >= min_width_mm
}
