// Writes a planned book as one HTML file, with an SVG page for each sheet. Units are mm.
import markup
import ./figure { Figure }
import ./layout { Layout, Plate, Reference }
import ./lettering { Field }
import ./page
import ./sheet { Band, book_style, chapter_y, heading_y, left, right, titled }

const chapter_field = Field { x: left, y: chapter_y, width: 150, size: 4 }

// This stops short of the count of regions, which is on the same line.
const heading_field = Field { x: left, y: heading_y, width: 122, size: 8, is_bold: true }

// In the contents, a figure is indented under its chapter, and both stop short of the page number.
const contents_indent = 8
const contents_text_end = right - 20

pub fn render(layout: Layout) -> Text {
  var pages = List<Html>()
  for index, sheet in layout.sheets() {
    pages.push(match sheet {
      :cover if layout.cover is some(figure) => cover_with_figure(layout.title, figure)
      :cover => bare_cover(layout.title)
      :contents(references) => contents_page(layout, references, index + 1)
      :plate(plate_index) => plate_page(layout.plates[plate_index], index + 1)
    })
  }

  html: Html = """
    <!doctype html>
    <html lang="en">
    <head>
    <meta charset="utf-8">
    <title>{layout.title}</title>
    {book_style}
    </head>
    <body>
    {pages}
    </body>
    </html>
    """

  // As XML, a control character is shown as U+FFFD, where a browser might drop it unseen.
  html.xml() + "\n"
}

fn bare_cover(title: Str) -> Html {
  titled(title, """
    {title_line(title, y: 110)}
    {name_line(y: 180)}
    """)
}

fn cover_with_figure(title: Str, figure: Figure) -> Html {
  titled(title, """
    {Band.cover_title.clipped(title_line(title, y: 55))}
    {page.outline(figure)}
    {name_line(y: 235)}
    """)
}

fn title_line(title: Str, y: Int) -> Html {
  field = Field { x: left, y, width: right - left, size: 16, is_bold: true, is_centered: true }
  field.filled(title)
}

fn name_line(y: Int) -> Html {
  """
    <text x="40" y="{y}" font-size="6">Name</text>
    <line x1="60" y1="{y}" x2="170" y2="{y}" stroke="black" stroke-width="0.3"/>
    """
}

fn contents_page(layout: Layout, references: [Reference], number: Int) -> Html {
  var lines = List<Html>()
  for row, Reference { plate_index, is_chapter } in references {
    plate = layout.plates[plate_index]
    text = if is_chapter { plate.chapter.title } else { plate.heading }
    x = if is_chapter { left } else { left + contents_indent }
    y = 32 + 8 * row
    lines.push("""
      <g class="reference">
      {Field { x, y, width: contents_text_end - x, size: 5, is_bold: is_chapter }.filled(text)}
      <text x="{right}" y="{y}" font-size="5" text-anchor="end">{layout.page_of(plate_index)}</text>
      <line x1="{x}" y1="{y + 2}" x2="{right}" y2="{y + 2}" stroke="#ccc" stroke-width="0.2"/>
      </g>
      """)
  }

  titled(
    "Contents",
    """
      {heading_field.filled("Contents")}
      {lines}
      {page_number(number)}
      """,
  )
}

fn plate_page(plate: Plate, number: Int) -> Html {
  header: Html = """
    {chapter_field.filled(plate.chapter.title)}
    {heading_field.filled(plate.heading)}
    """

  titled(plate.heading, """
    {Band.header.clipped(header)}
    {page.figure_and_recipe(plate.figure)}
    {page_number(number)}
    """)
}

// It's at the top, since the recipe comes as near to the bottom as many printers can reach.
fn page_number(number: Int) -> Html {
  """
    <text x="{right}" y="{chapter_y}" font-size="4" text-anchor="end">Page {number}</text>
    """
}
