import ./samples { figure_of, recipe_of }

fn keeps(max_pages: PageCount, offered: [Str], kept: [Str]) -> Bool {
  var book = Book(max_pages)
  for letters in offered { book.offer(figure_of(:quarter, letters)) }
  book.figures.map(figure => figure.walk.recipe)
    == kept.map(letters => recipe_of(:quarter, letters))
}

test "the richest come first, and the poorest make room" {
  expect keeps(9, ["L", "LLRL", "LLL"], ["LLRL", "LLL", "L"])
  expect keeps(2, ["L", "LLRL", "LLL"], ["LLRL", "LLL"])
}

test "a tie goes to the earlier figure" { expect keeps(2, ["LL", "L", "LLR"], ["LL", "L"]) }

test "a mirror image is left out" { expect keeps(9, ["LLRL", "L", "RRLR"], ["LLRL", "L"]) }

test "only a full book has a richness to beat" {
  var book = Book(2)
  book.offer(figure_of(:quarter, "LLRL"))
  expect book.richness_to_beat() == 0
  book.offer(figure_of(:quarter, "LLL"))
  expect book.richness_to_beat() == 4
}
