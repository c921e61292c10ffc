// Decides what goes on each sheet of a planned book, and so what the page numbers are.
import ./choice { Choice }
import ./figure { Figure }
import ./plan { Chapter }

const lines_per_sheet = 30

// What one figure's page shows.
pub data Plate { figure: Figure, heading: Text, chapter: Chapter }

// A line of the contents, for a plate or for the chapter that it opens.
pub data Reference { plate_index: Int, is_chapter: Bool }

pub type Sheet = cover | contents(List<Reference>) | plate(index: Int)

pub type Layout {
  pub readonly title: Text,
  pub readonly plates: List<Plate>,
  contents: List<Reference>,
}

pub fn Layout.new(title: Str, take choices: List<Choice>) -> Layout {
  plates = plates_of(choices)
  contents = contents_of(plates)
  Layout { title, plates, contents }
}

// Pages are counted from 1, which is the cover.
pub fn Layout.page_of(self, plate_index: Int) -> Int {
  2 + @contents.size.ceil_div(lines_per_sheet) + plate_index
}

// In the order that they print.
pub fn Layout.sheets(self) -> List<Sheet> {
  var sheets: List<Sheet> = [:cover]
  for lines in @contents.chunks(lines_per_sheet) { sheets.push(:contents(lines)) }
  for index in 0..@plates.size { sheets.push(:plate(index)) }
  sheets
}

fn plates_of(take choices: List<Choice>) -> List<Plate> {
  var plates = List<Plate>()
  for Choice { entry, figures } in take choices {
    name: Text? = if entry.wish is :draw(draw) { draw.name } else { none }
    for figure in take figures {
      heading = name else "Rosette {plates.size + 1}"
      plates.push(Plate { figure, heading, chapter: entry.chapter })
    }
  }

  plates
}

fn contents_of(plates: [Plate]) -> List<Reference> {
  var contents = List<Reference>()
  for plate_index, plate in plates {
    if plate_index == 0 or plates[plate_index - 1].chapter != plate.chapter {
      contents.push(Reference { plate_index, is_chapter: true })
    }

    contents.push(Reference { plate_index, is_chapter: false })
  }

  contents
}
