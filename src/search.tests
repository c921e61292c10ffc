import ./lattice { Edge, Lattice }
import ./regions
import ./scale
import ./shape { Shape }

// Every distance between two of a drawing's edges. It doesn't change when the drawing is moved, and
// so tells drawings apart with no help from Shape.
fn distances(lattice: Lattice, edges: [Edge]) -> Map<Int, Int> {
  distinct_edges = Set.of(edges)
  var counts = Map<Int, Int>()
  for a in distinct_edges {
    for b in distinct_edges {
      (x, y) = (a.sum.x - b.sum.x, a.sum.y - b.sum.y)
      counts.increment(x * x + y * y + (if lattice is :triangular { x * y } else { 0 }))
    }
  }

  counts
}

fn all_lists(length: Int) -> List<List<Turn>> {
  if length == 0 { return [[]] }
  all_lists(length - 1).flat_map(turns => [turns + [Turn.left], turns + [Turn.right]])
}

// Ranks every list, with none of the search's shortcuts.
fn plain_ranking(angle: Angle, max_length: Int, min_width_mm: Int) -> List<(Recipe, Int)> {
  lattice = angle.lattice
  var seen = List<Map<Int, Int>>(), ranking = List<(Recipe, Int)>()
  for length in 1..=max_length {
    for turns in all_lists(length) {
      walk = Recipe { angle, turns }.closed_walk() else continue
      found = regions.enclosed_by(walk).list()
      fit = scale.best_fit(lattice, walk.corners())
      if not found.all(region => scale.can_color(region, lattice, fit, min_width_mm)) { continue }

      drawing = distances(lattice, walk.edges())
      if seen.has(drawing) { continue }
      seen.push(drawing)

      var shapes = List<Map<Int, Int>>()
      for region in found { _ = shapes.push_unique(distances(lattice, region.border)) }
      ranking.push((walk.recipe, found.size * shapes.size))
    }
  }

  ranking.sorted_by(entry => -entry.1)
}

fn ranking_of(request: Request) -> List<(Recipe, Int)> {
  make_book(request, _ => {}).figures.map(figure => (figure.walk.recipe, figure.richness))
}

test "the book is the top of a plain ranking of every list" {
  set_time_limit(120s)
  angle = each(Angle.all)
  min_width_mm = each(5, 20)
  expected = plain_ranking(angle, 7, min_width_mm)
  for max_pages in [1, 7, 1000] {
    expect ranking_of(Request { angle, max_length: 7, max_pages, min_width_mm })
      == expected.first_items(max_pages)
  }
}

test "no figure is lost between batches" {
  set_time_limit(120s)
  var closed = 0
  request = Request { angle: :third, max_length: 11, max_pages: 10_000, min_width_mm: 1 }
  book = make_book(request, tally => { closed = tally.closed })
  expect closed > batch_size

  kept = Set.of(book.figures.map(figure => figure.shape))
  for turns in all_lists(11).filter(list => list[0] is :right) {
    walk = Recipe { angle: :third, turns }.closed_walk() else continue
    expect kept.has(Shape(:triangular, walk.edges()))
  }
}

test "each length is tallied" {
  var tallies = List<(Int, Int, Int)>()
  request = Request { angle: :quarter, max_length: 4, max_pages: 1, min_width_mm: 5 }
  _ = make_book(request, tally => tallies.push((tally.length, tally.tried, tally.closed)))
  expect tallies == [(1, 1, 1), (2, 2, 1), (3, 4, 4), (4, 8, 4)]
}
