import ./plan { Chapter, Draw, Wish }
import ./ruler { Outline, Spot }
import ./samples { ShortList, recipe_of }
import ./scale
import ./walk { Angle }

// The first of the lines is the plan's third, or its fourth if there's a cover.
fn chosen(lines: Str, min_width_mm: Int = 5, cover: Str? = none) -> List<List<Recipe>> {
  cover_line = if cover is some(recipe) { "cover {recipe}\n" } else { "" }
  selection = choose(plan.parse("title T\n{cover_line}chapter A\n{lines}"), min_width_mm, _ => {})
  selection.choices.map(choice => choice.figures.map(figure => figure.walk.recipe))
}

fn squares(lists: [Str]) -> List<Recipe> { lists.map(letters => recipe_of(:quarter, letters)) }

test "each best takes the richest that are left" {
  expect chosen("best 1 90 5\nbest 2 90 5") == [squares(["LLRRL"]), squares(["LLLLR", "LRRRR"])]
}

test "a draw further down claims its figure first, and stays as it's written" {
  expect chosen("best 2 90 5\ndraw 90 RRLLR") == [squares(["LLLLR", "LRRRR"]), squares(["RRLLR"])]
}

test "a best that runs short takes what there is" {
  expect chosen("best {Int.max_value()} 90 2\ndraw 90 R") == [squares(["LL"]), squares(["R"])]
}

test "the first draw that can't be had is reported" {
  expect chosen("draw 90 LR\ndraw 90 LLRL", 31) fails Unmet { line: 3, obstacle: :never_closes }
  expect chosen("draw 90 LLRL\ndraw 90 LR", 31) fails Unmet {
    line: 3,
    obstacle: :too_thin(:own_page),
  }

  expect chosen("draw 90 LLRL", 30) == [squares(["LLRL"])]
  expect chosen("draw 90 L\ndraw 120 LLRRL\ndraw 60 L\ndraw 120 RLLLR\ndraw 90 LR") fails Unmet {
    line: 6,
    obstacle: :repeats(4),
  }
}

test "the draws are checked before any search" {
  parsed = plan.parse("title T\nchapter A\nbest 1 90 1\ndraw 90 L\ndraw 90 R")
  expect choose(parsed, 5, _ => panic("a search began")) fails Unmet { line: 5, .. }
}

test "a best that finds nothing is reported" {
  expect chosen("best 1 90 1\ndraw 90 R") fails Unmet { line: 3, obstacle: :nothing_found }
  expect chosen("best 1 90 1\nbest 1 90 1") fails Unmet { line: 4, obstacle: :nothing_found }
  expect chosen("best 1 90 3", 181) fails Unmet { line: 3, obstacle: :nothing_found }
}

test "a best passes over the cover's figure, even mirrored" {
  expect chosen("best 2 90 5", cover: each("90 LLRRL", "90 RRLLR")) == [squares(["LLLLR", "LRRRR"])]
  expect chosen("best 1 90 1", cover: "90 R") fails Unmet { line: 4, obstacle: :nothing_found }
}

test "a draw can't repeat the cover's figure, however it's walked" {
  expect chosen(
    "draw 90 L\ndraw 120 {each("LLRRL", "RRLLR", "RLLLR")}",
    cover: "120 LLRRL",
  ) fails Unmet { line: 5, obstacle: :repeats(2) }

  expect chosen("draw 90 L\ndraw 90 R", cover: "60 L") fails Unmet {
    line: 5,
    obstacle: :repeats(4),
  }
}

test "the cover is checked at its own size, before any draw" {
  expect chosen("draw 90 LR", cover: "90 LR") fails Unmet { line: 2, obstacle: :never_closes }
  expect chosen("draw 90 LR", 21, "90 LLRL") fails Unmet { line: 2, obstacle: :too_thin(:cover) }
  expect chosen("draw 90 LR", 20, "90 LLRL") fails Unmet { line: 4, obstacle: :never_closes }
}

// Tells figures apart with a ruler, whatever their angles.
fn measured(figure: Figure) -> Map<Int, Int> {
  corners = scale.on_paper(figure.walk.lattice(), figure.walk.corners(), 0)
  Outline.through(corners.map(at => Spot { x: F64(at.x) / 1e6, y: F64(at.y) / 1e6 })).distances()
}

// The cover takes its figure first, then each `draw`, and then each `best` takes the richest that
// are left in a whole ranking. Returns the line that fails, if one does.
fn plain_choice(cover: Cover?, entries: [Entry]) -> (List<List<Figure>>, Int?) {
  var figures = entries.map(_ => List<Figure>()), seen = List<Map<Int, Int>>()
  if cover is some(Cover { line, recipe }) {
    walk = recipe.closed_walk() else return ([], line)
    figure = Figure.of(walk, 5, place: :cover) else return ([], line)
    seen.push(measured(figure))
  }

  for is_draws_turn in [true, false] {
    for index, entry in entries {
      if (entry.wish is :draw(_)) != is_draws_turn { continue }
      (count, ranking) = match entry.wish {
        :draw(draw) => (1, [draw.recipe].filter_map(it => Figure.of(try it.closed_walk(), 5)))
        :best(search) => {
          request = Request { search: Search { ..search, count: 1000 }, min_width_mm: 5 }
          (Int(search.count), rank_figures(request, _ => {}).figures)
        }
      }

      for figure in ranking {
        if figures[index].size == count or seen.has(measured(figure)) { continue }
        seen.push(measured(figure))
        figures[index].push(figure)
      }

      if figures[index].is_empty() { return ([], entry.line) }
    }
  }

  (figures, none)
}

type Few = Int where 1 <= it <= 5
data SmallWish { is_draw: Bool, angle: Angle, turns: ShortList, count: Few, length: Few }
data SmallCover { angle: Angle, turns: ShortList, length: Few }
type SmallPlan = List<SmallWish> where it.size <= 6

test "the choices are those of a plain reading of the rule" (
  wishes: SmallPlan,
  front: SmallCover?,
) {
  set_time_limit(120s)
  cover = front.map(small => Cover {
    line: 1,
    recipe: Recipe { angle: small.angle, turns: small.turns.first_items(small.length) },
  })

  var entries = List<Entry>()
  for SmallWish { is_draw, angle, turns, count, length } in wishes {
    wish: Wish = if is_draw {
      :draw(Draw { recipe: Recipe { angle, turns: turns.first_items(length) }, name: none })
    } else {
      :best(Search { count, angle, max_length: length })
    }

    entries.push(Entry { line: entries.size + 3, chapter: Chapter { line: 2, title: "A" }, wish })
  }

  selection = choose(Plan { title: "T", cover, entries }, 5, _ => {}) catch e {
    expect plain_choice(cover, entries).1 == e.line
    return
  }

  expect selection.cover?.walk.recipe == cover?.recipe
  expect selection.choices.map(choice => choice.entry) == entries
  expect plain_choice(cover, entries) == (selection.choices.map(choice => choice.figures), none)
}
