// Recipes and walks for the other tests.
import ./figure { Figure }
import ./walk { Angle, Recipe, Turn, Walk }

pub type ShortList = List<Turn> where 1 <= it.size <= 12

// Builds a recipe from letters such as "LLR".
pub fn recipe_of(angle: Angle, letters: Str) -> Recipe {
  Recipe {
    angle,
    turns: letters.bytes.map(letter => if letter == 'L' { Turn.left } else { Turn.right }),
  }
}

pub fn walk_of(angle: Angle, letters: Str) -> Walk {
  recipe_of(angle, letters).closed_walk() else panic("the sample doesn't close")
}

pub fn figure_of(angle: Angle, letters: Str) -> Figure {
  Figure.of(walk_of(angle, letters), 1) else panic("the sample can't be colored")
}
