// Chooses the figures for a plan's cover and entries, so that none is in the book twice.
part choice_proof

import ./figure { Drawing, Figure }
import ./plan { Cover, Entry, Plan }
import ./room
import ./scale { Place }
import ./search { Request, Search, Tally, rank_figures }
import ./walk { Recipe }

// There's a choice for each entry, in the plan's order.
pub data Selection { cover: Figure? = none, choices: List<Choice> }

pub data Choice { entry: Entry, figures: List<Figure> }

// A cover or an entry that can't have a figure.
pub data Unmet { line: Int, obstacle: Obstacle }

pub Unmet is Shown {
  fn text(self) -> LogLine { "line {@line}: {@obstacle.reason()}" }
}

pub type Obstacle = never_closes | too_thin(Place) | repeats(earlier_line: Int) | nothing_found

fn Obstacle.reason(self) -> LogLine {
  match self {
    :never_closes => "this walk never closes"
    :too_thin(:own_page) => "this figure has a region that's narrower than --min-width"
    :too_thin(:cover) =>
      "at the cover's size, this figure has a region that's narrower than --min-width"
    :repeats(earlier_line) => "this is the same figure as line {earlier_line}"
    :nothing_found => "every figure of this search is already in the book, or too thin to color"
  }
}

// The cover claims its figure first, then each `draw`, and then each `best`.
pub fn choose(plan: Plan, min_width_mm: Int, after_each_length: fn(Tally)) -> Selection {
  require min_width_mm >= 1
  claim if succeeds {
    follows(result.choices, plan.entries) and has_no_repeats(result)
  }

  claim if succeeds { is_cover_met(result.cover, plan.cover, min_width_mm) }
  claim if succeeds {
    every index in 0..result.choices.size { is_met(result, index, min_width_mm) }
  }

  var selection = Selection { choices: plan.entries.map(entry => Choice { entry, figures: [] }) }
  var taken = List<Drawing>()
  if plan.cover is some(cover) {
    figure = drawn(cover.recipe, :cover, cover.line, min_width_mm)
    taken.push(figure.drawing)
    selection.cover = figure
  }

  for index, entry in plan.entries {
    invariant every at, chosen in selection.choices {
      if at < index and chosen.entry.wish is :draw(_) {
        is_met(selection, at, min_width_mm)
      } else {
        chosen.figures.is_empty()
      }
    }

    :draw(draw) = entry.wish else continue
    figure = drawn(draw.recipe, :own_page, entry.line, min_width_mm)
    if taken.has(figure.drawing) {
      earlier_line = line_with(figure.drawing, plan, selection)
      fail Unmet { line: entry.line, obstacle: :repeats(earlier_line) }
    }

    give(edit selection, edit taken, index, [figure])
  }

  for index, entry in plan.entries {
    invariant every at, chosen in selection.choices {
      if at < index or chosen.entry.wish is :draw(_) {
        is_met(selection, at, min_width_mm)
      } else {
        chosen.figures.is_empty()
      }
    }

    :best(search) = entry.wish else continue
    figures = richest(search, min_width_mm, taken, after_each_length)
    if figures.is_empty() { fail Unmet { line: entry.line, obstacle: :nothing_found } }
    give(edit selection, edit taken, index, figures)
  }

  selection
}

fn drawn(recipe: Recipe, place: Place, line: Int, min_width_mm: Int) -> Figure {
  proved require min_width_mm >= 1
  claim if succeeds {
    result.walk.recipe == recipe and room.may_accept(result, place, min_width_mm)
  }

  // A recipe whose figure passes both tests is never refused.
  claim every figure: Figure {
    if figure.walk.recipe == recipe
        and room.must_accept(figure, place, min_width_mm, richer_than: 0) {
      succeeds
    }
  }

  walk = recipe.closed_walk() else fail Unmet { line, obstacle: :never_closes }
  Figure.of(walk, min_width_mm, place: place) else fail Unmet { line, obstacle: :too_thin(place) }
}

fn line_with(drawing: Drawing, plan: Plan, selection: Selection) -> Int {
  if plan.cover is some(cover) and selection.cover?.drawing == drawing { return cover.line }

  owner = selection.choices.first_where(
    choice => choice.figures.any(figure => figure.drawing == drawing)
  ) else panic("only what's chosen is taken")

  owner.entry.line
}

fn richest(
  search: Search,
  min_width_mm: Int,
  taken: [Drawing],
  after_each_length: fn(Tally),
) -> List<Figure> {
  proved require min_width_mm >= 1
  claim are_new(result, taken) and is_ranking(result, search, min_width_mm)
  claim every figure: Figure {
    if is_candidate(figure, search, min_width_mm) {
      taken.has(figure.drawing) or holds(result, figure.drawing) or outranks(result, search, figure)
    }
  }

  rank_figures(Request { search, min_width_mm, taken }, after_each_length).figures
}

// Gives the entry at this index its figures, which no other entry may then have.
fn give(
  edit selection: Selection,
  edit taken: List<Drawing>,
  index: Int,
  take figures: List<Figure>,
) {
  proved require 0 <= index < selection.choices.size, selection.choices[index].figures.is_empty()
  proved require has_no_repeats(selection), lists(taken, selection), are_new(figures, taken)
  claim has_no_repeats(selection) and lists(taken, selection)
  claim selection.cover == old selection.cover
  claim selection.choices.size == (old selection.choices).size
  claim every at, chosen in selection.choices {
    earlier = (old selection.choices)[at]
    chosen.entry == earlier.entry
      and chosen.figures == if at == index { old figures } else { earlier.figures }
  }

  taken += figures.map(figure => figure.drawing)
  selection.choices[index].figures = figures
}
