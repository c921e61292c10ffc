// Decides what goes on each sheet of a planned book, and so what the page numbers are.
import ./choice { Choice, Selection }
import ./figure { Figure }
import ./plan { Chapter }

const lines_per_sheet = 30

// What one figure's page shows.
pub data Plate { figure: Figure, heading: Text, chapter: Chapter }

// A line of the contents, for a plate or for the chapter that it opens.
pub data Reference { plate_index: Int, is_chapter: Bool }

pub type Sheet = cover | contents(List<Reference>) | plate(index: Int)

pub type Layout {
  pub readonly title: Text,
  pub readonly cover: Figure?,
  pub readonly plates: List<Plate>,
  contents: List<Reference>,
}
  claim lists_all(@contents, @plates)

pub fn Layout.new(title: Str, take selection: Selection) -> Layout {
  claim result.cover == old selection.cover
  claim result.plates.map(plate => plate.figure)
    == (old selection.choices).flat_map(chosen => chosen.figures)

  Selection { cover, choices } = take selection
  plates = plates_of(choices)
  contents = contents_of(plates)
  Layout { title, cover, plates, contents }
}

// Pages are counted from 1, which is the cover.
pub fn Layout.page_of(self, plate_index: Int) -> Int {
  2 + @contents.size.ceil_div(lines_per_sheet) + plate_index
}

// In the order that they print.
pub fn Layout.sheets(self) -> List<Sheet> {
  // Each plate prints once, on the sheet that `page_of` gives.
  claim result.size == @page_of(@plates.size) - 1 and result[0] == :cover
  claim every index in 0..@plates.size { result[@page_of(index) - 1] == :plate(index) }
  claim every at, sheet in result {
    if sheet is :plate(index) { at + 1 == @page_of(index) }
  }

  // The contents start on page 2, with 30 lines to a page, and none of them is lost.
  claim every at, reference in @contents {
    result[1 + at / 30] is :contents(lines) and lines.get(at % 30) == reference
  }

  var sheets: List<Sheet> = [:cover]
  for first in 0..@contents.size by lines_per_sheet {
    sheets.push(:contents(@contents[first..].first_items(lines_per_sheet)))
  }

  for index in 0..@plates.size { sheets.push(:plate(index)) }
  sheets
}

fn plates_of(take choices: List<Choice>) -> List<Plate> {
  claim result.map(plate => plate.figure) == (old choices).flat_map(chosen => chosen.figures)

  var plates = List<Plate>()
  for index, Choice { entry, figures } in take choices {
    spec earlier = plates.map(plate => plate.figure)
    name: Text? = if entry.wish is :draw(draw) { draw.name } else { none }
    for at, figure in take figures {
      invariant plates.map(plate => plate.figure) == earlier + (old choices)[index].figures[..at]

      heading = name else "Rosette {plates.size + 1}"
      plates.push(Plate { figure, heading, chapter: entry.chapter })
    }
  }

  plates
}

// The contents have a line for each plate, one for each chapter at its first plate, and no other.
spec fn lists_all(contents: [Reference], plates: [Plate]) -> Bool {
  every reference: Reference {
    at = reference.plate_index
    contents.has(reference)
      == (0 <= at < plates.size
        and (not reference.is_chapter or at == 0 or plates[at - 1].chapter != plates[at].chapter))
  }
}

fn contents_of(plates: [Plate]) -> List<Reference> {
  claim lists_all(result, plates)

  var contents = List<Reference>()
  for plate_index, plate in plates {
    if plate_index == 0 or plates[plate_index - 1].chapter != plate.chapter {
      contents.push(Reference { plate_index, is_chapter: true })
    }

    contents.push(Reference { plate_index, is_chapter: false })
  }

  contents
}
