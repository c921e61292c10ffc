// rosettes ANGLE MAX_LENGTH [--out FOLDER] [--pages N] [--min-width MM]
// rosettes plan FILE [--out FOLDER] [--min-width MM]
import cli
import io
import system
import ./ranking { FigureCount }
import ./choice { Choice }
import ./figure { Figure }
import ./folder { page_name, save_loose_pages, save_document }
import ./layout { Layout }
import ./plan
import ./search { Request, Search, Tally, rank_figures }
import ./walk { Angle }

// Makes a coloring book of spirolaterals, which repeat the steps 1, 2, 3 … and turn after each.
// Give ANGLE and MAX_LENGTH for loose SVG pages, or a plan for a whole book.
// Loose pages replace or remove the folder's earlier pages for that angle, even edited ones, and
// each removed page is named on standard error. To keep a page, move it to another folder.
data Options {
  angle: Int?,            // degrees in each turn: 60, 90 or 120
  max_length: Positive?,  // the longest list of steps to try; each one more doubles the time
  command: Command?,
  out: cli.File?,       // the folder for the SVG pages or book.html (default: book)
  pages: FigureCount?,  // the most loose pages to keep (default: 12); not for a plan
  // in mm; each region must fit a dot this wide, and not be mostly thinner, to within 0.01 mm
  min_width: Positive = 5,
}

Options is cli.Cli {
  angle as "ANGLE",
  max_length as "MAX_LENGTH",
  command as "COMMAND",
  out as "-o --out FOLDER",
  pages as "-n --pages N",
  min_width as "--min-width MM"
}

type Command =
  // Makes book.html from FILE, whose lines are `title TEXT`, an optional
  // `cover ANGLE TURNS` for a figure to color on page 1, and then for each chapter
  // `chapter TEXT` and any mix of `draw ANGLE TURNS [NAME]` and `best COUNT ANGLE MAX_LENGTH`.
  // A tab, a no-break space or any other Unicode space counts as an ordinary one.
  | plan(file: cli.File)

type Positive = Int where it >= 1

const default_pages = 12

// Only these save anything, so their claims cover every page.
claim never uses files except [run, run_plan]

pub fn main() -> u8 {
  options = cli.read<Options>("rosettes") catch e {
    // The two operands are only optional to make way for `plan`.
    if e.reason is :too_many and e.command == "" {
      return refuse("too many arguments for ANGLE MAX_LENGTH: expected 2")
    }

    return cli.report(e)
  }

  out: Path = if options.out is some(named) { named.path() } else { "book" }
  if options.command is some(:plan(file)) {
    if options.pages is not none { return refuse("--pages can't be used with a plan") }
    return run_plan(file.path(), out, options.min_width)
  }

  (some(degrees), some(max_length)) = (options.angle, options.max_length)
    else return refuse("too few arguments for ANGLE MAX_LENGTH: expected 2")

  angle = Angle.of_degrees(degrees) else return refuse("ANGLE must be 60, 90 or 120")

  search = Search { count: options.pages else default_pages, angle, max_length }
  request = Request { search, min_width_mm: options.min_width }
  run(request, out) catch e { io.report(3, "rosettes: {e}") }
}

fn refuse(reason: LogLine) -> u8 { cli.report(cli.invalid("rosettes", reason)) }

fn run(request: Request, out: Path) -> u8 {
  // What's saved is the whole search's ranking, and an empty one never replaces earlier pages.
  claim before save_loose_pages(_, angle, ranking) {
    angle == request.search.angle
      and not ranking.figures.is_empty()
      and request.allows(ranking)
      and request.is_searched(ranking, request.search.max_length)
  }

  claim never uses files except [io.make_folders, save_loose_pages]
  claim if succeeds and result == 0 { save_loose_pages returned _ }

  io.make_folders(out)  // A bad folder should be reported before a long search.
  ranking = rank_figures(request, show_progress)
  if ranking.figures.is_empty() {
    return io.report(1, "rosettes: every figure has a region that's narrower than --min-width")
  }

  save_loose_pages(out, request.search.angle, ranking)
  for index, figure in ranking.figures {
    Console.print("{page_name(request.search.angle, index + 1)}  {summary(figure)}")
  }

  0
}

fn run_plan(file: Path, out: Path, min_width_mm: Positive) -> u8 {
  claim never uses files except [io.read, save_document]

  // What's saved is laid out from choices that keep the plan's rules, at the width that was given.
  claim before save_document(_, saved) { Layout.new returned saved }
  claim before Layout.new(_, chosen) {
    choice.has_no_repeats(chosen)
      and every index in 0..chosen.choices.size { choice.is_met(chosen, index, min_width_mm) }
  }

  claim before Layout.new(_, chosen) {
    last plan.parse returned wanted
      and choice.is_cover_met(chosen.cover, wanted.cover, min_width_mm)
  }

  // Only a book that was saved is listed, and a run succeeds exactly when its book was saved.
  claim before Console.print(_) { save_document returned _ }
  claim (result == 0) == (save_document returned _)

  text = io.read(file) catch e { return io.report(2, "rosettes: {e}") }
  parsed = plan.parse(text) catch e {
    line = e.line else return io.report(2, "rosettes: {e.mistake.reason}")
    return io.report(2, "rosettes: line {line}: {e.mistake.reason}")
  }

  selection = choice.choose(parsed, min_width_mm, show_progress) catch e {
    return io.report(1, "rosettes: line {e.line}: {e.obstacle.reason()}")
  }

  warnings = selection.choices.filter_map(shortfall)
  layout = Layout(parsed.title, selection)
  save_document(out, layout) catch e { return io.report(3, "rosettes: {e}") }

  for warning in warnings { io.print_error(warning) }
  if layout.cover is some(figure) { Console.print(listing_line(1, figure)) }
  for index, plate in layout.plates {
    Console.print(listing_line(layout.page_of(index), plate.figure))
  }

  0
}

fn listing_line(page: Int, figure: Figure) -> Text {
  "page {page}  {figure.walk.recipe.angle.degrees} {summary(figure)}"
}

fn shortfall(chosen: Choice) -> Text? {
  Choice { entry, figures } = chosen
  :best(best) = entry.wish else return none
  if figures.size == best.count { return none }
  "rosettes: line {entry.line}: warning: found only {figures.size} of {best.count} figures"
}

fn show_progress(tally: Tally) {
  io.print_error("length {tally.length}: {tally.closed} of {tally.tried} close")
}

fn summary(figure: Figure) -> Text {
  letters = figure.walk.recipe.turns.map(turn => if turn is :left { "L" } else { "R" }).join("")
  "{letters} x{figure.walk.rounds}  {figure.regions_in_shapes()}, richness {figure.richness}"
}
