import ./samples { figure_of, recipe_of }

fn keeps(max_size: FigureCount, offered: [Str], kept: [Str]) -> Bool {
  var ranking = Ranking(max_size)
  for letters in offered { ranking.offer(figure_of(:quarter, letters)) }
  ranking.figures.map(figure => figure.walk.recipe)
    == kept.map(letters => recipe_of(:quarter, letters))
}

test "the richest come first, and the poorest make room" {
  expect keeps(9, ["L", "LLRL", "LLL"], ["LLRL", "LLL", "L"])
  expect keeps(2, ["L", "LLRL", "LLL"], ["LLRL", "LLL"])
}

test "a tie goes to the earlier figure" { expect keeps(2, ["LL", "L", "LLR"], ["LL", "L"]) }

test "a mirror image is left out" { expect keeps(9, ["LLRL", "L", "RRLR"], ["LLRL", "L"]) }

test "only a full ranking has a richness to beat" {
  var ranking = Ranking(2)
  ranking.offer(figure_of(:quarter, "LLRL"))
  expect ranking.richness_to_beat() == 0
  ranking.offer(figure_of(:quarter, "LLL"))
  expect ranking.richness_to_beat() == 4
}
