// Reads saved pages and books for other tests, knowing nothing but what's printed on them.
import ./ruler { Outline, Spot }

pub fn between(text: Str, start: Str, end: Str) -> Text {
  rest = text.cut_text(start).1 else panic("the page lacks a part")
  rest.cut_text(end).0
}

pub fn number(text: Str) -> F64 { text.to_float() else panic("the page has a bad number") }

// The points of the page's first element with this tag.
pub fn points_of(svg: Str, tag: Str) -> List<(F64, F64)> {
  between(svg, "<{tag} points=\"", "\"").words().map(pair => {
    (x, some(y)) = pair.cut(',') else panic("the page has a bad point")
    (number(x), number(y))
  })
}

// Whether the page's big figure turns left after each of its sides. SVG's y goes down.
pub fn left_turns_of(svg: Str) -> List<Bool> {
  corners = points_of(svg, "polygon")
  List.filled_by(corners.size, index => {
    a = corners[index]
    b = corners[(index + 1) % corners.size]
    c = corners[(index + 2) % corners.size]
    (b.0 - a.0) * (c.1 - b.1) < (b.1 - a.1) * (c.0 - b.0)
  })
}

pub fn pages_of(html: Str) -> List<Text> {
  html.split_text("<svg").list()[1..].map(rest => copy rest.cut_text("</svg>").0)
}

// What a browser shows for each of the page's text elements.
pub fn texts_of(svg: Str) -> List<Text> {
  escapes = [("&lt;", "<"), ("&gt;", ">"), ("&quot;", "\""), ("&#39;", "'"), ("&amp;", "&")]
  svg.split_text("<text ").list()[1..].map(element => {
    var text = between(element, ">", "<")
    for (escape, character) in escapes { text = text.replace(escape, character) }
    text
  })
}

// The printed recipe: each move's steps, and whether it then turns left.
pub fn moves_of(svg: Str) -> List<(F64, Bool)> {
  var moves = List<(F64, Bool)>()
  for line in svg.split_text(`class="moves">`).list()[1..] {
    for move in line.cut('<').0.split_text(" · ") {
      moves.push((number(move.cut(' ').0), move.ends_with("left")))
    }
  }

  moves
}

// The page's big figure.
pub fn outline_of(svg: Str) -> Outline {
  Outline.through(points_of(svg, "polygon").map(((x, y)) => Spot { x, y }))
}

// Whether a region of a page's figure passes the area test and the dot test. Beyond their 0.01 mm,
// this allows 0.002 mm because the page rounds its corners to a micron.
pub fn passes_both_tests(region: Outline, min_width_mm: F64) -> Bool {
  least_mm = min_width_mm - 0.01 - 0.002
  region.width() > least_mm and region.fits_dot(least_mm)
}
