// Draws a figure's page as SVG: the figure to color, and under it the recipe. Units are mm.
import markup
import ./figure { Figure }
import ./lattice { Span }
import ./scale { microns_per_mm, million }
import ./sheet { Frame, recipe_x, recipe_y }
import ./walk { Angle, Recipe }

pub fn render(figure: Figure, number: Int) -> Text {
  content: Html = """
    {sheet.loose_style}
    <text x="{sheet.left}" y="{sheet.heading_y}" font-size="8" font-weight="bold">Rosette {number}</text>
    {figure_and_recipe(figure)}
    """

  sheet.titled("Rosette {number}", content).xml() + "\n"
}

// All of a figure's page but its heading.
pub fn figure_and_recipe(figure: Figure) -> Html {
  """
    <text x="{sheet.right}" y="{sheet.heading_y}" font-size="4" text-anchor="end">{figure.regions_in_shapes()}</text>
    {outline(figure)}
    {guide(figure)}
    {instructions(figure)}
    """
}

// The figure to color, centered across the page, at the size that its regions were judged at.
pub fn outline(figure: Figure) -> Html {
  corners = placed(figure, sheet.figure_frame(figure.place))
  """
    <polygon points="{points_text(corners)}" fill="none" stroke="black" stroke-width="0.6"/>
    """
}

// Whether the text says that it's this loose page for this angle, as `render` makes it say.
pub fn is_page(svg: [u8], angle: Angle, number: Int) -> Bool {
  svg.contains("<title>Rosette {number}</title>") and svg.contains("then turn {angle.degrees}°")
}

// A small copy of the figure, which shows where the walk starts and where its first round goes.
fn guide(figure: Figure) -> Html {
  corners = placed(figure, sheet.guide_frame)
  (x, y) = corners[0]
  first_round = points_text((corners + [(x, y)])[..figure.walk.recipe.turns.size + 1])
  """
    <polygon points="{points_text(corners)}" fill="none" stroke="#aaa" stroke-width="0.25"/>
    <polyline points="{first_round}" fill="none" stroke="black" stroke-width="0.55"/>
    <circle cx="{x.to_fixed(3)}" cy="{y.to_fixed(3)}" r="0.9"/>
    """
}

fn instructions(figure: Figure) -> Html {
  recipe = figure.walk.recipe
  times = figure.walk.rounds.with_noun("time", "times")
  """
    <text x="{recipe_x}" y="{recipe_y}" font-size="5" font-weight="bold">Walking recipe</text>
    <text x="{recipe_x}" y="{recipe_y + 6}" font-size="3.6">Start at the dot. Walk each number of steps, then turn {recipe.angle.degrees}° left or right.</text>
    <text x="{recipe_x}" y="{recipe_y + 11}" font-size="3.6">Walk the whole list {times}. A step in the big picture is {step_mm(figure).to_fixed(1)} mm.</text>
    {move_lines(recipe)}
    """
}

// There's room for four lines of six moves. A longer list is set in smaller type.
fn move_lines(recipe: Recipe) -> List<Html> {
  moves = List.filled_by(recipe.turns.size, index => "{index + 1} {recipe.turns[index].name}")
  per_line = max(6, moves.size.ceil_div(4))
  font_size = (25.0 / F64(per_line)).to_fixed(2)
  var lines = List<Html>()
  for line in moves.chunks(per_line) {
    y = recipe_y + 20 + 7 * lines.size
    lines.push("""
      <text x="{recipe_x}" y="{y}" font-size="{font_size}" font-weight="bold" class="moves">{line.join(" · ")}</text>
      """)
  }

  lines
}

fn step_mm(figure: Figure) -> F64 { F64(figure.fit.step_microns) / F64(microns_per_mm) }

// Centers the corners in a frame. SVG's y goes down, so it's flipped to keep left turns left.
fn placed(figure: Figure, frame: Frame) -> List<(F64, F64)> {
  points = scale.on_paper(figure.walk.lattice(), figure.walk.corners(), figure.fit.heading)
  middle_x = middle(Span.over(points, point => point.x))
  middle_y = middle(Span.over(points, point => point.y))
  zoom = step_mm(figure) / F64(million) * F64(frame.side) / F64(figure.place.frame_mm)
  points.map(
    point => (
      F64(frame.x) + (F64(point.x) - middle_x) * zoom,
      F64(frame.y) - (F64(point.y) - middle_y) * zoom,
    )
  )
}

fn middle(span: Span) -> F64 { F64(span.low + span.high) / 2.0 }

fn points_text(points: [(F64, F64)]) -> Text {
  points.map(((x, y)) => "{x.to_fixed(3)},{y.to_fixed(3)}").join(" ")
}
