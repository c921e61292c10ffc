// rosettes ANGLE MAX_LENGTH [--out FOLDER] [--pages N] [--min-width MM]
import cli
import io
import system
import ./book { PageCount }
import ./figure { Figure }
import ./folder { page_name, save_book }
import ./search { Request }
import ./walk { Angle }

// Makes a coloring book of spirolaterals, which repeat the steps 1, 2, 3 … and turn after each.
data Options {
  angle: Int,               // degrees in each turn: 60, 90 or 120
  max_length: Positive,     // the longest list of steps to try; each one more doubles the time
  out: cli.File?,           // the folder for the SVG pages (default: book)
  pages: PageCount = 12,    // the most figures to keep
  min_width: Positive = 5,  // in mm; each region must fit a dot this wide, and not be mostly thin
}

Options is cli.Cli {
  angle as "ANGLE",
  max_length as "MAX_LENGTH",
  out as "-o --out FOLDER",
  pages as "-n --pages N",
  min_width as "--min-width MM"
}

type Positive = Int where it >= 1

// Only `run` saves a book, so its claims cover every page.
claim never uses files except [run]

fn main() -> u8 {
  options = cli.read<Options>("rosettes") catch e { return cli.report(e) }
  angle = Angle.all.first_where(known => known.degrees == options.angle)
    else return cli.report(cli.invalid("rosettes", "ANGLE must be 60, 90 or 120"))

  request = Request {
    angle,
    max_length: options.max_length,
    max_pages: options.pages,
    min_width_mm: options.min_width,
  }

  out: Path = if options.out is some(named) { named.path() } else { "book" }
  run(request, out) catch e { io.report(3, "rosettes: {e}") }
}

fn run(request: Request, out: Path) -> u8 {
  // What's saved is the whole search's book, and an empty one never replaces earlier pages.
  claim before save_book(_, angle, book) {
    angle == request.angle
      and not book.figures.is_empty()
      and request.allows(book)
      and request.is_searched(book, request.max_length)
  }

  claim never uses files except [io.make_folders, save_book]
  claim if succeeds and result == 0 { save_book returned _ }

  io.make_folders(out)  // A bad folder should be reported before a long search.
  book = search.make_book(request, tally => {
    io.print_error("length {tally.length}: {tally.closed} of {tally.tried} close")
  })

  if book.figures.is_empty() {
    return io.report(1, "rosettes: every figure has a region that's narrower than --min-width")
  }

  save_book(out, request.angle, book)
  for index, figure in book.figures {
    Console.print("{page_name(request.angle, index + 1)}  {summary(figure)}")
  }

  0
}

fn summary(figure: Figure) -> Text {
  letters = figure.walk.recipe.turns.map(turn => if turn is :left { "L" } else { "R" }).join("")
  regions = figure.regions.size.with_noun("region", "regions")
  shapes = figure.shape_count.with_noun("shape", "shapes")
  "{letters} x{figure.walk.rounds}  {regions} in {shapes}, richness {figure.richness}"
}
