// The sheet that every page prints on, and where its parts go. Measures are in mm, from its top
// left corner.
import markup
import ./scale { Place }

// It's as wide as A4 and as tall as US Letter, so it prints at full size on both.
const width = 210
const height = 279

const side_margin = 15
pub const left = side_margin
pub const right = width - side_margin

// The header's two baselines. The upper has the chapter and the page number, and the lower has the
// heading and the count of regions.
pub const chapter_y = 11
pub const heading_y = 20

// A square on the sheet, given by its center.
pub data Frame { x: Int, y: Int, side: Int }

// A figure's square is from 30 to 210 down its own page, and from 80 to 200 down the cover.
pub fn figure_frame(place: Place) -> Frame {
  y = match place {
    :own_page => 120
    :cover => 140
  }

  Frame { x: width / 2, y, side: place.frame_mm }
}

// Under a figure, its small guide is at the left margin, and the recipe is beside that.
const guide_side = 46
pub const guide_frame = Frame { x: left + guide_side / 2, y: 242, side: guide_side }
pub const recipe_x = 70
pub const recipe_y = 223

// One sheet, as SVG.
pub fn titled(title: Str, content: Html) -> Html {
  """
    <svg xmlns="http://www.w3.org/2000/svg" width="{width}mm" height="{height}mm" viewBox="0 0 {width} {height}" font-family="Helvetica, Arial, sans-serif" stroke-linejoin="round" stroke-linecap="round">
    <title>{title}</title>
    <rect width="{width}" height="{height}" fill="white"/>
    {content}
    </svg>
    """
}

// A strip across the top of a sheet, for the teacher's texts. It ends above the figure's square.
pub table Band | bottom: Int {
  header       | 27
  cover_title  | 75
}

// Cuts the texts off at the band's bottom, since a stack of accents can be as deep as it likes.
// Every figure's page has a header, so those share their clip, which is in `book_style`.
pub fn Band.clipped(self, texts: Html) -> Html {
  match self {
    :header => """
      <g class="header">
      {texts}
      </g>
      """
    :cover_title => """
      <g style="clip-path: inset(0 0 {@inset()}px) view-box">
      {texts}
      </g>
      """
  }
}

// CSS measures a clip up from the foot of the sheet. Its `px` there is the SVG's own unit, a mm.
fn Band.inset(self) -> Int { height - @bottom }

// Nothing can be interpolated into a <style>, so these two have their measures written out, and
// sheet.tests holds them to those above.

// A page leaves 0.4 mm of US Letter to spare, so any margin or gap would spill onto another sheet.
// 252px is the header's `inset`: the sheet's 279 mm, less the header's 27.
pub const book_style: Html = """
  <style>
  @page \{ margin: 0 }
  html, body \{ margin: 0 }
  svg \{ display: block; break-inside: avoid }
  svg + svg \{ break-before: page }
  .header \{ clip-path: inset(0 0 252px) view-box }
  @media screen \{ body \{ background: #ddd } svg \{ margin: 5mm auto } }
  </style>
  """

// A browser shrinks a page to fit inside its margins. Chromium also stretches a lone SVG to the
// nearest whole pixels, which takes 0.09 mm off a figure's height unless padding makes up the rest.
// The sheet is 793.7 by 1054.5 pixels.
pub const loose_style: Html = """
  <style>
  @page \{ margin: 0 }
  svg:root \{ padding: 0 calc(794px - 210mm) calc(1055px - 279mm) 0 }
  </style>
  """
