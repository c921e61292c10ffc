// Chooses the figures for each entry of a plan, so that none is in the book twice.
part choice_proof

import ./figure { Drawing, Figure }
import ./plan { Best, Entry }
import ./search { Request, Tally }
import ./walk { Recipe }

pub data Choice { entry: Entry, figures: List<Figure> }

// An entry that can't have a figure.
pub data Unmet { line: Int, obstacle: Obstacle }

pub type Obstacle = never_closes | too_thin | repeats(earlier_line: Int) | nothing_found

pub fn Obstacle.reason(self) -> LogLine {
  match self {
    :never_closes => "this walk never closes"
    :too_thin => "this figure has a region that's narrower than --min-width"
    :repeats(earlier_line) => "this is the same figure as line {earlier_line}"
    :nothing_found => "every figure of this search is already in the book, or too thin to color"
  }
}

// Returns a choice for each entry, in the plan's order.
pub fn choose(entries: [Entry], min_width_mm: Int, after_each_length: fn(Tally)) -> List<Choice> {
  require min_width_mm >= 1
  claim if succeeds { follows(result, entries) and has_no_repeats(result) }
  claim if succeeds {
    every index in 0..result.size { is_met(result, index, min_width_mm) }
  }

  var choices = entries.map(entry => Choice { entry, figures: [] }), taken = List<Drawing>()
  for index, entry in entries {
    invariant every at, chosen in choices {
      if at < index and chosen.entry.wish is :draw(_) {
        is_met(choices, at, min_width_mm)
      } else {
        chosen.figures.is_empty()
      }
    }

    :draw(draw) = entry.wish else continue
    figure = drawn(draw.recipe, entry.line, min_width_mm)
    if taken.has(figure.drawing()) {
      fail Unmet { line: entry.line, obstacle: :repeats(line_with(figure.drawing(), choices)) }
    }

    give(edit choices, edit taken, index, [figure])
  }

  for index, entry in entries {
    invariant follows(choices, entries) and has_no_repeats(choices) and lists(taken, choices)
    invariant every at, chosen in choices {
      if at < index or chosen.entry.wish is :draw(_) {
        is_met(choices, at, min_width_mm)
      } else {
        chosen.figures.is_empty()
      }
    }

    :best(best) = entry.wish else continue
    figures = richest(best, min_width_mm, taken, after_each_length)
    if figures.is_empty() { fail Unmet { line: entry.line, obstacle: :nothing_found } }
    give(edit choices, edit taken, index, figures)
  }

  choices
}

fn drawn(recipe: Recipe, line: Int, min_width_mm: Int) -> Figure {
  proved require min_width_mm >= 1
  claim if succeeds {
    result.walk.recipe == recipe and can_color(result, min_width_mm)
  }

  walk = recipe.closed_walk() else fail Unmet { line, obstacle: :never_closes }
  Figure.of(walk, min_width_mm) else fail Unmet { line, obstacle: :too_thin }
}

fn line_with(drawing: Drawing, choices: [Choice]) -> Int {
  owner = choices.first_where(choice => choice.figures.any(figure => figure.drawing() == drawing))
    else panic("only what's chosen is taken")

  owner.entry.line
}

fn richest(
  best: Best,
  min_width_mm: Int,
  taken: [Drawing],
  after_each_length: fn(Tally),
) -> List<Figure> {
  proved require min_width_mm >= 1
  claim are_new(result, taken) and is_ranking(result, best, min_width_mm)
  claim every figure: Figure {
    if is_candidate(figure, best, min_width_mm) {
      taken.has(figure.drawing())
        or holds(result, figure.drawing())
        or outranks(result, best, figure)
    }
  }

  Best { count, angle, max_length } = best
  request = Request { angle, max_length, max_pages: count, min_width_mm, taken }
  search.make_book(request, after_each_length).figures
}

// Gives the entry at this index its figures, which no other entry may then have.
fn give(
  edit choices: List<Choice>,
  edit taken: List<Drawing>,
  index: Int,
  take figures: List<Figure>,
) {
  proved require 0 <= index < choices.size, choices[index].figures.is_empty()
  proved require has_no_repeats(choices), lists(taken, choices), are_new(figures, taken)
  claim has_no_repeats(choices) and lists(taken, choices)
  claim choices.size == (old choices).size
  claim every at, chosen in choices {
    chosen.entry == (old choices)[at].entry
      and chosen.figures == if at == index { old figures } else { (old choices)[at].figures }
  }

  taken += figures.map(figure => figure.drawing())
  choices[index].figures = figures
}
