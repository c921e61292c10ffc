// What it means for a plan's choices to be right. None of this is built.
part of choice

spec fn follows(choices: [Choice], entries: [Entry]) -> Bool {
  choices.size == entries.size and every at, chosen in choices { chosen.entry == entries[at] }
}

// No figure is there twice, whether on the cover or inside.
pub spec fn has_no_repeats(selection: Selection) -> Bool {
  has_no_repeats_inside(selection.choices) and every chosen in selection.choices {
    every figure in chosen.figures { not is_on_cover(selection, figure.drawing) }
  }
}

// No figure is there twice, within one choice or across two.
spec fn has_no_repeats_inside(choices: [Choice]) -> Bool {
  (every chosen in choices { all_differ(chosen.figures) }) and every later in 0..choices.size {
    every earlier in 0..later {
      every figure in choices[later].figures { not holds(choices[earlier].figures, figure.drawing) }
    }
  }
}

// The cover has a figure exactly when the plan asks for one, and it's that recipe's.
pub spec fn is_cover_met(chosen: Figure?, wanted: Cover?, min_width_mm: Int) -> Bool {
  cover = wanted else return chosen is none
  chosen is some(figure)
    and figure.walk.recipe == cover.recipe
    and room.may_accept(figure, :cover, min_width_mm)
}

// The entry at this index got what it asked for.
pub spec fn is_met(selection: Selection, index: Int, min_width_mm: Int) -> Bool {
  Choice { entry, figures } = selection.choices.get(index) else return false
  match entry.wish {
    :draw(draw) => figures.size == 1
      and figures[0].walk.recipe == draw.recipe
      and room.may_accept(figures[0], :own_page, min_width_mm)
    :best(search) => not figures.is_empty()
      and is_ranking(figures, search, min_width_mm)
      and every figure: Figure {
        if is_candidate(figure, search, min_width_mm) {
          is_claimed(selection, index, figure.drawing) or outranks(figures, search, figure)
        }
      }
  }
}

// They're from this search, can be colored, come richest first, and are no more than it asked for.
spec fn is_ranking(figures: [Figure], search: Search, min_width_mm: Int) -> Bool {
  figures.size <= search.count
    and (every figure in figures {
      search.covers(figure.walk.recipe) and room.may_accept(figure, :own_page, min_width_mm)
    })
    and every later in 0..figures.size {
      every earlier in 0..later { figures[earlier].richness >= figures[later].richness }
    }
}

// A figure that the search has to consider.
spec fn is_candidate(figure: Figure, search: Search, min_width_mm: Int) -> Bool {
  search.covers(figure.walk.recipe)
    and room.must_accept(figure, :own_page, min_width_mm, richer_than: 0)
}

// The cover or a `draw` anywhere has the drawing, or the entry at this index does, or one above it.
spec fn is_claimed(selection: Selection, index: Int, drawing: Drawing) -> Bool {
  choices = selection.choices
  is_on_cover(selection, drawing) or any at in 0..choices.size {
    (at <= index or choices[at].entry.wish is :draw(_)) and holds(choices[at].figures, drawing)
  }
}

// The `best` has its full count, each at least as rich as some way to walk the figure's drawing.
spec fn outranks(figures: [Figure], search: Search, figure: Figure) -> Bool {
  figures.size == search.count and any twin: Figure {
    twin.drawing == figure.drawing and every kept in figures { kept.richness >= twin.richness }
  }
}

spec fn is_on_cover(selection: Selection, drawing: Drawing) -> Bool {
  selection.cover is some(figure) and figure.drawing == drawing
}

spec fn holds(figures: [Figure], drawing: Drawing) -> Bool {
  any figure in figures { figure.drawing == drawing }
}

spec fn all_differ(figures: [Figure]) -> Bool {
  every later in 0..figures.size {
    every earlier in 0..later { figures[earlier].drawing != figures[later].drawing }
  }
}

spec fn are_new(figures: [Figure], taken: [Drawing]) -> Bool {
  all_differ(figures) and every figure in figures { not taken.has(figure.drawing) }
}

spec fn lists(taken: [Drawing], selection: Selection) -> Bool {
  every drawing: Drawing {
    taken.has(drawing)
      == (is_on_cover(selection, drawing)
        or any chosen in selection.choices { holds(chosen.figures, drawing) })
  }
}
