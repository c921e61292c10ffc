// Tries every list of left and right turns, shortest first.
import parallel
import ./book { Book, PageCount }
import ./figure { Figure }
import ./walk { Angle, Recipe, Turn }

pub data Request { angle: Angle, max_length: Int, max_pages: PageCount, min_width_mm: Int }

// How many lists of one length were tried, and how many of those close.
pub data Tally { length: Int, tried: Int = 0, closed: Int = 0 }

// Enough to keep every core busy, and few enough that memory doesn't grow with the search.
const batch_size = 512

pub fn make_book(request: Request, after_each_length: fn(Tally)) -> Book {
  var book = Book(request.max_pages)
  for length in 1..=request.max_length { after_each_length(try_length(edit book, request, length)) }
  book
}

fn try_length(edit book: Book, request: Request, length: Int) -> Tally {
  var recipe = Recipe { angle: request.angle, turns: List.filled(length, Turn.left) }
  var tally = Tally { length }, batch = List<Recipe>()
  loop {
    tally.tried += 1
    if recipe.rounds_to_close() is not none {
      tally.closed += 1
      batch.push(recipe)
    }

    if batch.size == batch_size {
      offer_all(edit book, replace(edit batch, []), request.min_width_mm)
    }

    if not advance(edit recipe.turns) { break }
  }

  offer_all(edit book, batch, request.min_width_mm)
  tally
}

// Moves to the next list in alphabetical order, or returns false after the last. The first turn
// stays left, since a list that starts with a right turn draws the mirror image of one that
// doesn't.
fn advance(edit turns: [Turn]) -> Bool {
  for index in reverse 1..turns.size {
    if turns[index] is :left {
      turns[index] = :right
      return true
    }

    turns[index] = :left
  }

  false
}

fn offer_all(edit book: Book, recipes: [Recipe], min_width_mm: Int) {
  richer_than = book.richness_to_beat()
  figures = parallel.map(recipes, recipe => {
    walk = recipe.closed_walk() else panic("only recipes that close are batched")
    Figure.of(walk, min_width_mm, richer_than)
  })

  for found in take figures {
    if found is some(figure) { book.offer(figure) }
  }
}
