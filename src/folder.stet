// Saves a book as one file for each page.
import io
import ./book { Book }
import ./page
import ./walk { Angle }

pub fn page_name(angle: Angle, number: Int) -> Text {
  "rosette-{angle.degrees}-{number.zero_pad(2)}.svg"
}

pub fn save_book(folder: Path, angle: Angle, book: Book) {
  for index, figure in book.figures {
    io.save("{folder}/{page_name(angle, index + 1)}", page.render(figure, index + 1))
  }
}
