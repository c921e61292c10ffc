// Finds the regions that a closed walk encloses.
//
// Lines along a lattice only cross at its points, so a walk is a plane graph. It's also all in one
// piece, so each region has a single border, which is found by always taking the leftmost way on.
import ./lattice { Edge, Heading, Lattice, Point, Span, Triangle }
import ./walk { Walk }

// `cells` is the area. An edge with the region on both sides is in `border` twice.
pub data Region { cells: Int, border: List<Edge> }

// The triangles that the region is made of, with sides of one step. A square cell is two of them.
pub fn Region.triangles(self) -> List<Triangle> {
  // An edge whose sum has an odd y crosses a row of triangles, and the sum's x is the number of the
  // triangle on its right. Along a row, those edges lead into the region and out of it by turns.
  crossings = @border.map(edge => (edge.sum.y, edge.sum.x)).filter(((y, _)) => y % 2 != 0).sorted()
  var triangles = List<Triangle>()
  for pair in crossings.chunks(2) {
    [(y, first), (_, end)] = pair else panic("a border is a loop")
    for x in first..end {
      side = if x % 2 == 0 { 1 } else { -1 }
      triangles.push(Triangle { corner: Point { x: x.ceil_div(2), y: (y - side) / 2 }, side })
    }
  }

  triangles
}

// Gives the regions one at a time, so that a search can stop at the first that's too small.
pub type Regions {
  lattice: Lattice,
  xs: Span,
  ys: Span,
  exits: List<Exits>,              // one for each point of the bounding box, row by row
  starts: List<(Point, Heading)>,  // the sides of edges that may still begin a border
}

// The edges that leave a point, as one bit for each heading.
data Exits { drawn: u8 = 0, followed: u8 = 0 }

fn bit(heading: Heading) -> u8 { u8(1) << heading }

pub fn enclosed_by(walk: Walk) -> Regions {
  lattice = walk.lattice()
  corners = walk.corners()
  xs = Span.over(corners, corner => corner.x)
  ys = Span.over(corners, corner => corner.y)
  exits = List.filled((xs.length() + 1) * (ys.length() + 1), Exits {})
  var regions = Regions { lattice, xs, ys, exits, starts: [] }
  for stroke in walk.strokes {
    back = lattice.turned(stroke.heading, lattice.headings / 2)
    var at = stroke.from
    for _ in 0..stroke.steps {
      regions.add_exit(at, stroke.heading)
      at = lattice.moved(at, stroke.heading, 1)
      regions.add_exit(at, back)
    }
  }

  regions
}

pub Regions is Iterator {
  fn next(edit self) -> Region? {
    claim if result is some(region) { (old self).remaining() == [region] + @remaining() }
    claim if result is none { (old self).remaining().is_empty() }

    @find_region()
  }
}

// The regions that haven't been given yet.
pub spec fn Regions.remaining(self) -> List<Region> {
  decreases @starts.size

  (region, rest) = @split_first() else return []
  [region] + rest.remaining()
}

// For claims, which can't call a method that edits.
fn Regions.split_first(self) -> (Region, Regions)? {
  claim if result is some((_, rest)) { rest.starts.size < @starts.size }

  var rest = copy self
  region = try rest.find_region()
  (region, rest)
}

fn Regions.find_region(edit self) -> Region? {
  while @starts.pop() is some((point, heading)) {
    if @is_followed(point, heading) { continue }
    region = @follow_border(point, heading)

    // The border of the outside runs clockwise, so its area comes out negative.
    if region.cells > 0 { return region }
  }

  none
}

fn Regions.index(self, point: Point) -> Int {
  (point.y - @ys.low) * (@xs.length() + 1) + (point.x - @xs.low)
}

fn Regions.add_exit(edit self, point: Point, heading: Heading) {
  @exits[@index(point)].drawn |= bit(heading)
  @starts.push((point, heading))
}

fn Regions.is_followed(self, point: Point, heading: Heading) -> Bool {
  (@exits[@index(point)].followed & bit(heading)) != 0
}

// Goes around the region on the left of this edge, and measures it by the shoelace formula.
fn Regions.follow_border(edit self, start: Point, first_heading: Heading) -> Region {
  var at = start, heading = first_heading, border = List<Edge>(), twice_area = 0
  while not @is_followed(at, heading) {
    @exits[@index(at)].followed |= bit(heading)
    next = @lattice.moved(at, heading, 1)
    border.push(Edge.between(at, next))
    twice_area += at.x * next.y - at.y * next.x
    at = next
    heading = @leftmost_exit(at, heading)
  }

  Region { cells: twice_area * @lattice.cells_per_point / 2, border }
}

fn Regions.leftmost_exit(self, point: Point, arriving: Heading) -> Heading {
  drawn = @exits[@index(point)].drawn
  for notches in 1..@lattice.headings {
    heading = @lattice.turned(arriving, @lattice.headings / 2 - notches)
    if (drawn & bit(heading)) != 0 { return heading }
  }

  panic("a closed walk has no dead ends")
}
