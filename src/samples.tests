// Recipes, walks and books for the other tests.
import ./choice
import ./figure { Figure }
import ./layout { Layout }
import ./plan
import ./walk { Angle, Recipe, Turn, Walk }

pub type ShortList = List<Turn> where 1 <= it.size <= 12

// Builds a recipe from letters such as "LLR".
pub fn recipe_of(angle: Angle, letters: Str) -> Recipe {
  Recipe {
    angle,
    turns: letters.bytes.map(letter => if letter == 'L' { Turn.left } else { Turn.right }),
  }
}

pub fn letters_of(turns: [Turn]) -> Text {
  turns.map(turn => if turn is :left { "L" } else { "R" }).join("")
}

pub fn walk_of(angle: Angle, letters: Str) -> Walk {
  recipe_of(angle, letters).closed_walk() else panic("the sample doesn't close")
}

pub fn figure_of(angle: Angle, letters: Str) -> Figure {
  Figure.of(walk_of(angle, letters), 1) else panic("the sample can't be colored")
}

pub fn layout_of(plan_text: Str) -> Layout {
  parsed = plan.parse(plan_text)
  Layout(parsed.title, choice.choose(parsed, 5, _ => {}))
}
