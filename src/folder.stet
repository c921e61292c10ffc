// Saves a book as one file for each page.
import io
import ./book { Book }
import ./page
import ./walk { Angle }

pub fn page_name(angle: Angle, number: Int) -> Text {
  "rosette-{angle.degrees}-{number.zero_pad(2)}.svg"
}

// Replaces the folder's book for this angle. A page left over from a longer book could repeat one
// of the new figures, so those are removed.
pub fn save_book(folder: Path, angle: Angle, book: Book) {
  claim if succeeds {
    io.save.calls.size == book.figures.size and io.save never failed and io.remove never failed
  }

  _lock = io.lock("{folder}/")
  for index, figure in book.figures {
    io.save("{folder}/{page_name(angle, index + 1)}", page.render(figure, index + 1))
  }

  for name in io.list_names(folder) {
    if page_number(angle, name) is some(number) and number > book.figures.size {
      io.remove("{folder}/{name}")
    }
  }
}

// Returns none unless the name is exactly one that `page_name` gives.
fn page_number(angle: Angle, name: Str) -> Int? {
  ending = try name.cut_last('-').1
  number = try ending.trim_suffix(".svg").to_int()
  if name == page_name(angle, number) { number } else { none }
}
