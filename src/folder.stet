// Saves a search's ranking as loose pages, with a file for each, or a plan's book as one file.
import file_details
import io
import sockets
import tasks
import ./document
import ./layout { Layout }
import ./page
import ./ranking { Ranking }
import ./walk { Angle }

pub fn page_name(angle: Angle, number: Int) -> Text {
  "rosette-{angle.degrees}-{number.zero_pad(2)}.svg"
}

// Replaces the folder's pages for this angle. A page left over from a longer ranking could repeat
// one of the new figures, so those are removed.
pub fn save_loose_pages(folder: Path, angle: Angle, ranking: Ranking) {
  claim if succeeds {
    io.save.calls.size == ranking.figures.size
      and io.save never failed
      and io.read never failed
      and io.remove never failed
  }

  claim before io.remove(path, _) { last is_saved_page(path, _, _) returned true }

  // No earlier page is removed until all the new ones are saved.
  claim before io.remove(_, _) {
    io.save.calls.size == ranking.figures.size and io.save never failed
  }

  // Each removal gets a line on standard error, even if the run then fails, and nothing else does.
  claim io.print_error.calls.size == io.remove.calls.count(call => call.result is not none)

  // `io.lock` would need a slash after the folder, and a path that ends in `/.` can't take one.
  _lock = io.Folder.open_to_edit(folder).lock()
  for index, figure in ranking.figures {
    io.save("{folder}/{page_name(angle, index + 1)}", page.render(figure, index + 1))
  }

  for name in io.list_names(folder) {
    number = page_number(angle, name) else continue
    path: Path = "{folder}/{name}"
    if number > ranking.figures.size and is_saved_page(path, angle, number) {
      remove_page(path, name)
    }
  }
}

// Nothing may come between removing a page and saying so. So Ctrl-C waits for both, and so does the
// sync, which can fail when the page is already gone.
fn remove_page(path: Path, name: Str) {
  (_, received) = sockets.until_signal([:int, :term, :hup], 5s, () => as_cleanup(() => {
    io.remove(path, durable: false)
    io.print_error("rosettes: removed {name}")
  }))

  if received is some(signal) {
    Signals.exit_with_signal(signal)
    tasks.quit(signal.exit_code())
  }

  io.sync_parent(path)
}

// A name isn't enough to go by, since a teacher may keep a favorite as rosette-90-2026.svg.
fn is_saved_page(path: Path, angle: Angle, number: Int) -> Bool {
  file_details.metadata(path, follow: false)?.kind is some(:file)
    and page.is_page(io.read(path), angle, number)
}

// Returns none unless the name is exactly one that `page_name` gives.
fn page_number(angle: Angle, name: Str) -> Int? {
  ending = try name.cut_last('-').1
  number = try ending.trim_suffix(".svg").to_int()
  if name == page_name(angle, number) { number } else { none }
}

pub fn save_book(folder: Path, layout: Layout) {
  claim never uses files except [io.make_folders, io.save]
  claim io.save.calls.size <= 1
  claim if succeeds { io.save returned _ }

  // `inside` refuses a link, which would have the save replace some other file.
  path = folder.inside("book.html") else panic("the name is a plain one")
  io.make_folders(folder)
  io.save(path, document.render(layout))
}
