// These tests read the SVG as a pupil would, knowing nothing but what's on the page.
import ./reading { between, moves_of, number, points_of }
import ./samples { ShortList, figure_of }
import ./walk { Angle }

fn page_for(recipe: Recipe) -> Text? { render(try Figure.of(try recipe.closed_walk(), 0), 1) }

test "following the printed recipe draws the printed figure" (angle: Angle, turns: ShortList) {
  svg = page_for(Recipe { angle, turns }) else return
  corners = points_of(svg, "polygon")
  moves = moves_of(svg)
  turn = number(between(svg, "then turn ", "°")).to_radians()
  expect F64(corners.size) == F64(moves.size) * number(between(svg, "whole list ", " time"))

  var x = corners[0].0, y = corners[0].1
  (east, north) = (corners[1].0 - x, y - corners[1].1)
  step = east.hypot(north)
  expect (step - number(between(svg, "big picture is ", " mm"))).abs() < 0.052

  var heading = north.atan2(east)
  for index in 0..corners.size {
    (steps, is_left) = moves[index % moves.size]
    x += steps * step * heading.cos()
    y -= steps * step * heading.sin()
    heading += if is_left { turn } else { -turn }
    corner = corners[(index + 1) % corners.size]

    // The first step is read to a micron or two, and that error grows with the distance in steps.
    expect (x - corner.0).hypot(y - corner.1) < 0.002 + 0.0015 * 255.0 / step
  }
}

test "the figure fills its frame and stays inside it" (angle: Angle, turns: ShortList) {
  svg = page_for(Recipe { angle, turns }) else return
  reach = points_of(svg, "polygon").map(((x, y)) => max((x - 105.0).abs(), (y - 120.0).abs()))
  expect reach.all(mm => mm <= 90.0)
  expect reach.any(mm => mm > 89.9)
}

test "the guide marks the start and one round" {
  svg = render(figure_of(:quarter, "LL"), 7)
  expect points_of(svg, "polyline") == [(26.5, 265.0), (49.5, 265.0), (49.5, 219.0)]
  expect svg.contains(`<circle cx="26.500" cy="265.000"`)
  expect svg.contains(">Rosette 7<") and svg.contains(">1 region in 1 shape<")
}

test "the guide to a walk of one round goes all the way around" {
  round = points_of(render(figure_of(:quarter, "LLLRLLLR"), 1), "polyline")
  expect round.size == 9 and round[8] == round[0]
}

test "a long recipe keeps to four lines" {
  svg = render(figure_of(:quarter, "L".repeat(33)), 1)
  expect moves_of(svg).size == 33
  expect svg.count(`class="moves"`) == 4
}
