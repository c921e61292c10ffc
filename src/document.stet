// Writes a planned book as one HTML file, with an SVG page for each sheet. Units are mm.
import markup
import ./figure { Figure }
import ./layout { Layout, Plate, Reference }
import ./lettering { Field }
import ./page

// A page leaves 0.4 mm of US Letter to spare, so any margin or gap would spill onto another sheet.
// The header is clipped because a stack of accents can be as deep as it likes.
const style: Html = """
  <style>
  @page \{ margin: 0 }
  html, body \{ margin: 0 }
  svg \{ display: block; break-inside: avoid }
  svg + svg \{ break-before: page }
  .header \{ clip-path: inset(0 0 252px) view-box }
  @media screen \{ body \{ background: #ddd } svg \{ margin: 5mm auto } }
  </style>
  """

const title_field = Field { x: 15, y: 110, width: 180, size: 16, is_bold: true, is_centered: true }
const chapter_field = Field { x: 15, y: 11, width: 150, size: 4 }

// This stops short of the count of regions, which is on the same line.
const heading_field = Field { x: 15, y: 20, width: 122, size: 8, is_bold: true }

pub fn render(layout: Layout) -> Text {
  var pages = List<Html>()
  for index, sheet in layout.sheets() {
    pages.push(match sheet {
      :cover if layout.cover is some(figure) => cover_with_figure(layout.title, figure)
      :cover => bare_cover(layout.title)
      :contents(references) => contents_page(layout, references, index + 1)
      :plate(plate_index) => plate_page(layout.plates[plate_index], index + 1)
    })
  }

  html: Html = """
    <!doctype html>
    <html lang="en">
    <head>
    <meta charset="utf-8">
    <title>{layout.title}</title>
    {style}
    </head>
    <body>
    {pages}
    </body>
    </html>
    """

  // As XML, a control character is shown as U+FFFD, where a browser might drop it unseen.
  html.xml() + "\n"
}

fn bare_cover(title: Str) -> Html {
  page.titled(title, """
    {title_field.filled(title)}
    {name_line(180)}
    """)
}

// The figure's square is from 80 to 200 down the page. The title is clipped at 75, as a header is
// above its figure. That isn't in `style`, since a book with a bare cover has to stay as it is.
fn cover_with_figure(title: Str, figure: Figure) -> Html {
  page.titled(title, """
    <g style="clip-path: inset(0 0 204px) view-box">
    {Field { ..title_field, y: 55 }.filled(title)}
    </g>
    {page.outline(figure, center_y: 140.0)}
    {name_line(235)}
    """)
}

fn name_line(y: Int) -> Html {
  """
    <text x="40" y="{y}" font-size="6">Name</text>
    <line x1="60" y1="{y}" x2="170" y2="{y}" stroke="black" stroke-width="0.3"/>
    """
}

fn contents_page(layout: Layout, references: [Reference], number: Int) -> Html {
  var lines = List<Html>()
  for row, Reference { plate_index, is_chapter } in references {
    plate = layout.plates[plate_index]
    (text, x) = if is_chapter { (plate.chapter.title, 15) } else { (plate.heading, 23) }
    y = 32 + 8 * row
    lines.push("""
      <g class="reference">
      {Field { x, y, width: 175 - x, size: 5, is_bold: is_chapter }.filled(text)}
      <text x="195" y="{y}" font-size="5" text-anchor="end">{layout.page_of(plate_index)}</text>
      <line x1="{x}" y1="{y + 2}" x2="195" y2="{y + 2}" stroke="#ccc" stroke-width="0.2"/>
      </g>
      """)
  }

  page.titled(
    "Contents",
    """
      {heading_field.filled("Contents")}
      {lines}
      {page_number(number)}
      """,
  )
}

fn plate_page(plate: Plate, number: Int) -> Html {
  page.titled(plate.heading, """
    <g class="header">
    {chapter_field.filled(plate.chapter.title)}
    {heading_field.filled(plate.heading)}
    </g>
    {page.figure_and_recipe(plate.figure)}
    {page_number(number)}
    """)
}

// It's at the top, since the recipe comes as near to the bottom as many printers can reach.
fn page_number(number: Int) -> Html {
  """
    <text x="195" y="11" font-size="4" text-anchor="end">Page {number}</text>
    """
}
