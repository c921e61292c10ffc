// `rosettes plan FILE`, which saves the book that a plan describes.
import io
import ./choice
import ./folder { save_book }
import ./layout { Layout }
import ./plan
import ./report

// This tells a plan that can't be read from a book that can't be saved, which is a bare io.Error.
pub data Unreadable { cause: io.Error }

pub Unreadable is Shown {
  fn text(self) -> LogLine { "{@cause}" }
}

pub fn make_book(file: Path, out: Path, min_width_mm: Int) {
  proved require min_width_mm >= 1
  claim never uses files except [io.read, save_book]

  // What's saved is laid out from choices that keep the plan's rules, at the width that was given.
  claim before save_book(_, saved) { Layout.new returned saved }
  claim before Layout.new(_, chosen) {
    choice.has_no_repeats(chosen)
      and every index in 0..chosen.choices.size { choice.is_met(chosen, index, min_width_mm) }
  }

  claim before Layout.new(_, chosen) {
    last plan.parse returned wanted
      and choice.is_cover_met(chosen.cover, wanted.cover, min_width_mm)
  }

  // Only a book that was saved is listed, and a run succeeds exactly when its book was saved.
  claim before Console.print(_) { save_book returned _ }
  claim succeeds == (save_book returned _)

  text = io.read(file) catch cause { fail Unreadable { cause } }
  parsed = plan.parse(text)
  selection = choice.choose(parsed, min_width_mm, report.show_progress)
  warnings = selection.choices.filter_map(report.shortfall)
  layout = Layout(parsed.title, selection)
  save_book(out, layout)

  for warning in warnings { io.print_error(warning) }
  report.list_book(layout)
}
