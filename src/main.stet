// rosettes ANGLE MAX_LENGTH [--out FOLDER] [--pages N] [--min-width MM]
// rosettes plan FILE [--out FOLDER] [--min-width MM]
import cli
import io
import ./choice { Unmet }
import ./folder { save_book, save_loose_pages }
import ./loose_command { NothingToColor, make_loose_pages }
import ./plan { Malformed }
import ./plan_command { Unreadable, make_book }
import ./ranking { FigureCount }
import ./search { Request, Search }
import ./walk { Angle }

// Makes a coloring book of spirolaterals, which repeat the steps 1, 2, 3 … and turn after each.
// Give ANGLE and MAX_LENGTH for loose SVG pages, or a plan for a whole book.
// Loose pages replace or remove the folder's earlier pages for that angle, even edited ones, and
// each removed page is named on standard error. To keep a page, move it to another folder.
data Options {
  angle: Int?,            // degrees in each turn: 60, 90 or 120
  max_length: Positive?,  // the longest list of steps to try; each one more doubles the time
  command: Command?,
  out: cli.File?,       // the folder for the SVG pages or book.html (default: book)
  pages: FigureCount?,  // the most loose pages to keep (default: 12); not for a plan
  // in mm; each region must fit a dot this wide, and not be mostly thinner, to within 0.01 mm
  min_width: Positive = 5,
}

Options is cli.Cli {
  angle as "ANGLE",
  max_length as "MAX_LENGTH",
  command as "COMMAND",
  out as "-o --out FOLDER",
  pages as "-n --pages N",
  min_width as "--min-width MM"
}

type Command =
  // Makes book.html from FILE, whose lines are `title TEXT`, an optional
  // `cover ANGLE TURNS` for a figure to color on page 1, and then for each chapter
  // `chapter TEXT` and any mix of `draw ANGLE TURNS [NAME]` and `best COUNT ANGLE MAX_LENGTH`.
  // A tab, a no-break space or any other Unicode space counts as an ordinary one.
  | plan(file: cli.File)

type Positive = Int where it >= 1

const default_pages = 12

// Only these save anything, so their claims cover every page.
claim never uses files except [make_loose_pages, make_book]

pub fn main() -> u8 {
  // A command exits with 0 exactly when it has saved what it made.
  claim if make_loose_pages called { (result == 0) == (save_loose_pages returned _) }
  claim if make_book called { (result == 0) == (save_book returned _) }

  dispatch(read_options()) catch e {
    exit_code: u8 = match e {
      cli.Error(mistake) => return cli.report(mistake)
      NothingToColor(_) | Unmet(_) => 1
      Unreadable(_) | Malformed(_) => 2
      io.Error(_) => 3
    }

    return io.report(exit_code, "rosettes: {e}")
  }

  0
}

fn read_options() -> Options {
  cli.read<Options>("rosettes") catch e {
    // The two operands are only optional to make way for `plan`.
    if e.reason is :too_many and e.command == "" {
      fail misuse("too many arguments for ANGLE MAX_LENGTH: expected 2")
    }

    fail e
  }
}

fn dispatch(options: Options) {
  out: Path = if options.out is some(named) { named.path() } else { "book" }
  match options.command {
    some(:plan(_)) if options.pages is not none => fail misuse("--pages can't be used with a plan")
    some(:plan(file)) => make_book(file.path(), out, options.min_width)
    none => make_loose_pages(options.request(), out)
  }
}

fn Options.request(self) -> Request {
  (some(degrees), some(max_length)) =
    (@angle, @max_length) else fail misuse("too few arguments for ANGLE MAX_LENGTH: expected 2")

  angle = Angle.of_degrees(degrees) else fail misuse("ANGLE must be 60, 90 or 120")
  search = Search { count: @pages else default_pages, angle, max_length }
  Request { search, min_width_mm: @min_width }
}

fn misuse(reason: LogLine) -> cli.Error { cli.invalid("rosettes", reason) }
