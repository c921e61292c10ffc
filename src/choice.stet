// Chooses the figures for each entry of a plan, so that none is in the book twice.
import ./figure { Drawing, Figure }
import ./plan { Best, Entry }
import ./search { Request, Tally }
import ./walk { Recipe }

pub data Choice { entry: Entry, figures: List<Figure> }

// An entry that can't have a figure.
pub data Unmet { line: Int, obstacle: Obstacle }

pub type Obstacle = never_closes | too_thin | repeats(earlier_line: Int) | nothing_found

pub fn Obstacle.reason(self) -> LogLine {
  match self {
    :never_closes => "this walk never closes"
    :too_thin => "this figure has a region that's narrower than --min-width"
    :repeats(earlier_line) => "this is the same figure as line {earlier_line}"
    :nothing_found => "every figure of this search is already in the book, or too thin to color"
  }
}

// Returns a choice for each entry, in the plan's order.
pub fn choose(entries: [Entry], min_width_mm: Int, after_each_length: fn(Tally)) -> List<Choice> {
  require min_width_mm >= 1

  var choices = entries.map(entry => Choice { entry, figures: [] }), taken = List<Drawing>()
  for index, entry in entries {
    :draw(draw) = entry.wish else continue
    figure = drawn(draw.recipe, entry.line, min_width_mm)
    if taken.has(figure.drawing()) {
      fail Unmet { line: entry.line, obstacle: :repeats(line_with(figure.drawing(), choices)) }
    }

    taken.push(figure.drawing())
    choices[index].figures = [figure]
  }

  for index, entry in entries {
    :best(best) = entry.wish else continue
    figures = search.make_book(request_for(best, min_width_mm, taken), after_each_length).figures
    if figures.is_empty() { fail Unmet { line: entry.line, obstacle: :nothing_found } }
    taken += figures.map(figure => figure.drawing())
    choices[index].figures = figures
  }

  choices
}

fn drawn(recipe: Recipe, line: Int, min_width_mm: Int) -> Figure {
  walk = recipe.closed_walk() else fail Unmet { line, obstacle: :never_closes }
  Figure.of(walk, min_width_mm) else fail Unmet { line, obstacle: :too_thin }
}

fn line_with(drawing: Drawing, choices: [Choice]) -> Int {
  owner = choices.first_where(choice => choice.figures.any(figure => figure.drawing() == drawing))
    else panic("only what's chosen is taken")

  owner.entry.line
}

fn request_for(best: Best, min_width_mm: Int, taken: [Drawing]) -> Request {
  Best { count, angle, max_length } = best
  Request { angle, max_length, max_pages: count, min_width_mm, taken }
}
