import ./paper { Outline, Spot }
import ./plan { Chapter, Draw, Wish }
import ./samples { ShortList, recipe_of }
import ./scale
import ./walk { Angle }

// The first of the lines is the plan's third.
fn chosen(lines: Str, min_width_mm: Int = 5) -> List<List<Recipe>> {
  choices = choose(plan.parse("title T\nchapter A\n{lines}").entries, min_width_mm, _ => {})
  choices.map(choice => choice.figures.map(figure => figure.walk.recipe))
}

fn squares(lists: [Str]) -> List<Recipe> { lists.map(letters => recipe_of(:quarter, letters)) }

test "each best takes the richest that are left" {
  expect chosen("best 1 90 5\nbest 2 90 5") == [squares(["LLRRL"]), squares(["LLLLR", "LRRRR"])]
}

test "a draw further down claims its figure first, and stays as it's written" {
  expect chosen("best 2 90 5\ndraw 90 RRLLR") == [squares(["LLLLR", "LRRRR"]), squares(["RRLLR"])]
}

test "a best that runs short takes what there is" {
  expect chosen("best {Int.max_value()} 90 2\ndraw 90 R") == [squares(["LL"]), squares(["R"])]
}

test "the first draw that can't be had is reported" {
  expect chosen("draw 90 LR\ndraw 90 LLRL", 31) fails Unmet { line: 3, obstacle: :never_closes }
  expect chosen("draw 90 LLRL\ndraw 90 LR", 31) fails Unmet { line: 3, obstacle: :too_thin }
  expect chosen("draw 90 LLRL", 30) == [squares(["LLRL"])]
  expect chosen("draw 90 L\ndraw 120 LLRRL\ndraw 60 L\ndraw 120 RLLLR\ndraw 90 LR") fails Unmet {
    line: 6,
    obstacle: :repeats(4),
  }
}

test "the draws are checked before any search" {
  entries = plan.parse("title T\nchapter A\nbest 1 90 1\ndraw 90 L\ndraw 90 R").entries
  expect choose(entries, 5, _ => panic("a search began")) fails Unmet { line: 5, .. }
}

test "a best that finds nothing is reported" {
  expect chosen("best 1 90 1\ndraw 90 R") fails Unmet { line: 3, obstacle: :nothing_found }
  expect chosen("best 1 90 1\nbest 1 90 1") fails Unmet { line: 4, obstacle: :nothing_found }
  expect chosen("best 1 90 3", 181) fails Unmet { line: 3, obstacle: :nothing_found }
}

// Tells figures apart with a ruler, whatever their angles.
fn measured(figure: Figure) -> Map<Int, Int> {
  corners = scale.on_paper(figure.walk.lattice(), figure.walk.corners(), 0)
  Outline.through(corners.map(at => Spot { x: F64(at.x) / 1e6, y: F64(at.y) / 1e6 })).distances()
}

// The ticket's rule, with a whole ranking for each `best`. Returns the line that fails, if one
// does.
fn plain_choice(entries: [Entry]) -> (List<List<Figure>>, Int?) {
  var figures = entries.map(_ => List<Figure>()), seen = List<Map<Int, Int>>()
  for is_draws_turn in [true, false] {
    for index, entry in entries {
      if (entry.wish is :draw(_)) != is_draws_turn { continue }
      (count, ranking) = match entry.wish {
        :draw(draw) => (1, [draw.recipe].filter_map(it => Figure.of(try it.closed_walk(), 5)))
        :best(Best { count, angle, max_length }) => {
          request = Request { angle, max_length, max_pages: 1000, min_width_mm: 5 }
          (Int(count), search.make_book(request, _ => {}).figures)
        }
      }

      for figure in ranking {
        if figures[index].size == count or seen.has(measured(figure)) { continue }
        seen.push(measured(figure))
        figures[index].push(figure)
      }

      if figures[index].is_empty() { return ([], entry.line) }
    }
  }

  (figures, none)
}

type Few = Int where 1 <= it <= 5
data SmallWish { is_draw: Bool, angle: Angle, turns: ShortList, count: Few, length: Few }
type SmallPlan = List<SmallWish> where it.size <= 6

test "the choices are those of a plain reading of the rule" (wishes: SmallPlan) {
  set_time_limit(120s)
  var entries = List<Entry>()
  for SmallWish { is_draw, angle, turns, count, length } in wishes {
    wish: Wish = if is_draw {
      :draw(Draw { recipe: Recipe { angle, turns: turns.first_items(length) }, name: none })
    } else {
      :best(Best { count, angle, max_length: length })
    }

    entries.push(Entry { line: entries.size + 3, chapter: Chapter { line: 2, title: "A" }, wish })
  }

  choices = choose(entries, 5, _ => {}) catch e {
    expect plain_choice(entries).1 == e.line
    return
  }

  expect choices.map(choice => choice.entry) == entries
  expect plain_choice(entries) == (choices.map(choice => choice.figures), none)
}
