// Tries every list of left and right turns, shortest first.
part search_proof

import parallel
import ./figure { Drawing, Figure }
import ./ranking { FigureCount, Ranking }
import ./room
import ./walk { Angle, Recipe, Turn }

// What a teacher asks for, on the command line or in a plan's `best`: the `count` richest figures
// among this angle's lists of up to `max_length` turns.
pub data Search { count: FigureCount, angle: Angle, max_length: Int }

// A search, and what the rest of the run requires of its figures.
pub data Request {
  search: Search,
  min_width_mm: Int,
  taken: [Drawing] = [],  // these are passed over, and use up no page
} where min_width_mm >= 1

// How many lists of one length were tried, and how many of those close.
pub data Tally { length: Int, tried: Int = 0, closed: Int = 0 }

// Enough to keep every core busy, and few enough that memory doesn't grow with the search.
const batch_size = 512

pub fn rank_figures(request: Request, after_each_length: fn(Tally)) -> Ranking {
  // Each figure has the angle and a length that were asked for, can be colored, and isn't taken.
  claim request.allows(result)

  // No list that starts with a left turn is missed, for all the batching and shortcuts.
  claim request.is_searched(result, request.search.max_length)

  var ranking = Ranking(request.search.count)
  for length in 1..=request.search.max_length {
    after_each_length(try_length(edit ranking, request, length))
  }

  ranking
}

fn try_length(edit ranking: Ranking, request: Request, length: Int) -> Tally {
  proved require request.allows(ranking), 1 <= length <= request.search.max_length
  proved require request.is_searched(ranking, length - 1)
  claim request.allows(ranking) and request.is_searched(ranking, length)

  var recipe = Recipe { angle: request.search.angle, turns: List.filled(length, Turn.left) }
  var tally = Tally { length }, batch = List<Recipe>()
  loop {
    invariant request.allows(ranking) and request.is_searched(ranking, length - 1)
    invariant request.search.covers(recipe) and recipe.turns.size == length
    invariant every waiting in batch { request.search.covers(waiting) }
    invariant request.has_tried(ranking, batch, length, ordinal(recipe.turns))

    tally.tried += 1
    if recipe.rounds_to_close() is not none {
      tally.closed += 1
      batch.push(recipe)
    }

    if batch.size == batch_size { offer_all(edit ranking, replace(edit batch, []), request) }

    if not advance(edit recipe.turns) { break }
  }

  offer_all(edit ranking, batch, request)
  tally
}

// Moves to the next list in alphabetical order, or returns false after the last. The first turn
// stays left, since a list that starts with a right turn draws the mirror image of one that
// doesn't.
fn advance(edit turns: [Turn]) -> Bool {
  proved require turns.first() is some(:left)
  claim turns.first() is some(:left)
  claim if result { ordinal(turns) == ordinal(old turns) + 1 }
  claim if not result { is_last(old turns) }

  for index in reverse 1..turns.size {
    if turns[index] is :left {
      turns[index] = :right
      proof carry_adds_one(old turns, turns, index)
      return true
    }

    turns[index] = :left
  }

  proof all_rights_come_last(old turns)
  false
}

fn offer_all(edit ranking: Ranking, recipes: [Recipe], request: Request) {
  proved require request.allows(ranking), every recipe in recipes { request.search.covers(recipe) }
  claim request.allows(ranking)
  claim every recipe in recipes { request.is_judged(ranking, recipe) }
  claim every recipe: Recipe {
    if request.is_judged(old ranking, recipe) { request.is_judged(ranking, recipe) }
  }

  richer_than = ranking.richness_to_beat()
  figures = parallel.map(recipes, recipe => {
    walk = recipe.closed_walk() else panic("only recipes that close are batched")
    Figure.of(walk, request.min_width_mm, richer_than)
  })

  spec results = figures
  prove every i in 0..recipes.size {
    if results[i] is none { request.is_judged(ranking, recipes[i]) }
  }

  for index, found in take figures {
    invariant request.allows(ranking)
    invariant every other: Figure {
      if (old ranking).accounts_for(other) { ranking.accounts_for(other) }
    }

    invariant every i in 0..index {
      if results[i] is some(figure) { request.is_taken(figure) or ranking.accounts_for(figure) }
    }

    if found is some(figure) and not request.is_taken(figure) { ranking.offer(figure) }
  }
}

fn Request.is_taken(self, figure: Figure) -> Bool { @taken.has(figure.drawing) }

pub spec fn Request.allows(self, ranking: Ranking) -> Bool {
  ranking.max_size == @search.count and every figure in ranking.figures {
    @search.covers(figure.walk.recipe)
      and not @is_taken(figure)
      and room.may_accept(figure, :own_page, @min_width_mm)
  }
}

pub spec fn Search.covers(self, recipe: Recipe) -> Bool {
  recipe.angle == @angle
    and recipe.turns.size <= @max_length
    and recipe.turns.first() is some(:left)
}

pub spec fn Request.is_searched(self, ranking: Ranking, length: Int) -> Bool {
  every recipe: Recipe {
    if @search.covers(recipe) and recipe.turns.size <= length { @is_judged(ranking, recipe) }
  }
}

// If the recipe closes, has room to color and isn't taken, then the ranking accounts for its
// figure.
spec fn Request.is_judged(self, ranking: Ranking, recipe: Recipe) -> Bool {
  opaque

  every figure: Figure {
    if figure.walk.recipe == recipe
        and not @is_taken(figure)
        and room.must_accept(figure, :own_page, @min_width_mm, richer_than: 0) {
      ranking.accounts_for(figure)
    }
  }
}
