import ./ruler { Outline, Spot }
import ./samples { figure_of, letters_of }
import ./shape { Shape }

fn all_lists(length: Int) -> List<List<Turn>> {
  if length == 0 { return [[]] }
  all_lists(length - 1).flat_map(turns => [turns + [Turn.left], turns + [Turn.right]])
}

// The corners of a walk with steps of length 1, or none if six rounds don't bring it home.
fn plain_corners(recipe: Recipe) -> List<Spot>? {
  var at = Spot { x: 0.0, y: 0.0 }, degrees = 0, corners = List<Spot>()
  for _ in 0..6 {
    for index, turn in recipe.turns {
      corners.push(at)
      at.x += F64(index + 1) * F64(degrees).to_radians().cos()
      at.y += F64(index + 1) * F64(degrees).to_radians().sin()
      degrees += if turn is :left { recipe.angle.degrees } else { -recipe.angle.degrees }
    }

    if at.distance_to(corners[0]) < 0.001 and degrees % 360 == 0 { return corners }
  }

  none
}

fn extent(corners: [Spot], degrees: Int) -> F64 {
  (east, north) = (F64(degrees).to_radians().cos(), F64(degrees).to_radians().sin())
  along = corners.map(corner => corner.x * east + corner.y * north).sorted()
  along[along.size - 1] - along[0]
}

// The longest step, in whole microns, at which the figure can be turned to fit in 180 mm.
fn plain_step_mm(angle: Angle, corners: [Spot]) -> F64 {
  var side = F64.infinity()
  for degrees in [0, 60, 120].first_items(if angle.degrees == 90 { 1 } else { 3 }) {
    side = min(side, max(extent(corners, degrees), extent(corners, degrees + 90)))
  }

  (180_000.0 / side + float_error).floor() / 1000.0
}

const float_error = 1e-7

data Entry { recipe: Recipe, richness: Int, outline: Outline, step_mm: F64 }

fn plain_entry(recipe: Recipe, min_width_mm: Int) -> Entry? {
  corners = try plain_corners(recipe)
  outline = Outline.through(corners)
  regions = outline.regions()
  step_mm = plain_step_mm(recipe.angle, corners)
  least_mm = F64(min_width_mm) - 0.01
  if regions.any(region => region.width() * step_mm + float_error < least_mm) { return none }

  var shapes = List<Map<Int, Int>>()
  for region in regions { shapes.push_unique(region.distances()) }
  Entry { recipe, richness: regions.size * shapes.size, outline, step_mm }
}

fn Entry.takes_dot(self, min_width_mm: Int) -> Bool {
  @outline.regions().all(region => region.fits_dot((F64(min_width_mm) - 0.01) / @step_mm))
}

// Ranks every list, with none of the search's shortcuts and none of its geometry.
fn plain_ranking(request: Request) -> List<(Recipe, Int)> {
  var entries = List<Entry>()
  for length in 1..=request.search.max_length {
    recipes = all_lists(length).map(turns => Recipe { angle: request.search.angle, turns })
    entries += recipes.filter_map(recipe => plain_entry(recipe, request.min_width_mm))
  }

  var seen = List<Map<Int, Int>>(), ranking = List<(Recipe, Int)>()
  for entry in entries.sorted_by(entry => -entry.richness) {
    if ranking.size == request.search.count { break }
    if not entry.takes_dot(request.min_width_mm) { continue }
    drawing = entry.outline.distances()
    if seen.has(drawing) { continue }
    seen.push(drawing)
    ranking.push((entry.recipe, entry.richness))
  }

  ranking
}

fn ranking_of(request: Request, count: FigureCount) -> List<(Recipe, Int)> {
  ranking = rank_figures(Request { ..request, search: Search { ..request.search, count } }, _ => {})
  ranking.figures.map(figure => (figure.walk.recipe, figure.richness))
}

test "a search gives the top of a plain ranking of every list" {
  set_time_limit(120s)
  search = Search { count: 1000, angle: each(Angle.all), max_length: 7 }
  request = Request { search, min_width_mm: each(5, 13, 20) }
  expected = plain_ranking(request)
  for count in [1, 7, 1000] {
    expect ranking_of(request, count) == expected.first_items(count)
  }
}

test "the ranking still agrees when the richness to beat rises from batch to batch" {
  set_time_limit(480s)
  search = Search { count: 40, angle: each(Angle.all), max_length: 13 }
  request = Request { search, min_width_mm: 5 }
  expected = plain_ranking(request)
  for count in [1, 12, 40] {
    expect ranking_of(request, count) == expected.first_items(count)
  }
}

test "figures that are taken make way for the next in the plain ranking" {
  set_time_limit(120s)
  search = Search { count: 1000, angle: each(Angle.all), max_length: 7 }
  request = Request { search, min_width_mm: 5 }
  var taken = List<Drawing>(), free = List<(Recipe, Int)>()
  for place, (recipe, richness) in plain_ranking(request) {
    if place % 3 == 1 {
      free.push((recipe, richness))
    } else {
      mirrored = recipe.turns.map(turn => if turn is :left { Turn.right } else { Turn.left })
      taken.push(figure_of(search.angle, letters_of(mirrored)).drawing)
    }
  }

  for count in [1, 7, 1000] {
    expect ranking_of(Request { ..request, taken }, count) == free.first_items(count)
  }
}

// The search skips lists that start with a right turn, and the ranking skips repeats. Its proof
// doesn't show that those score no better, or that no closed walk scores 0.
test "every way to walk a drawing gets the same score and size" {
  set_time_limit(120s)
  angle = each(Angle.all)
  var first_seen = Map<Shape, (Int, Int, List<(Int, Int)>)>()
  for length in 1..=9 {
    for turns in all_lists(length) {
      walk = Recipe { angle, turns }.closed_walk() else continue
      figure = Figure.of(walk, 0) else panic("every closed walk encloses something")
      expect turns[0] is :left or first_seen.has(figure.drawing.shape)

      sizes = figure.regions.map(region => (region.cells, region.border.size)).sorted()
      measures = (figure.richness, figure.fit.step_microns, sizes)
      expect first_seen.get_or_insert(figure.drawing.shape, measures) == measures
    }
  }
}

test "no figure is lost between batches" {
  set_time_limit(120s)
  var closed = 0
  search = Search { count: 10_000, angle: :third, max_length: 11 }
  request = Request { search, min_width_mm: 1 }
  ranking = rank_figures(request, tally => { closed = tally.closed })
  expect closed > batch_size

  kept = Set.of(ranking.figures.map(figure => figure.drawing.shape))
  for turns in all_lists(11).filter(list => list[0] is :right) {
    walk = Recipe { angle: :third, turns }.closed_walk() else continue
    expect kept.has(Shape(:triangular, walk.edges()))
  }
}

test "each length is tallied" {
  var tallies = List<(Int, Int, Int)>()
  search = Search { count: 1, angle: :quarter, max_length: 4 }
  request = Request { search, min_width_mm: 5 }
  _ = rank_figures(request, tally => tallies.push((tally.length, tally.tried, tally.closed)))
  expect tallies == [(1, 1, 1), (2, 2, 1), (3, 4, 4), (4, 8, 4)]
}
