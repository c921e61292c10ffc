// Runs the real main on a simulated machine, for the tests of the whole program.
import server/scenarios { CommandResult, read_file, run_command, write_file }
import ./main
import ./reading { left_turns_of, moves_of, pages_of, texts_of }

pub fn with_tool(scene: fn()) {
  scenarios.run(main.main, autostart: false, files: [("notes.txt", "mine")], scene)
}

pub fn listing_of(arguments: Str) -> List<Text> {
  ran = run_command(arguments)
  expect ran.exit_code == 0
  ran.stdout.lines().map(line => copy line)
}

pub const square_plan = "title One\nchapter A\ndraw 90 L\n"

pub fn follow(plan_text: Str, options: Str = "") -> CommandResult {
  write_file("plan.txt", plan_text)
  run_command("plan plan.txt {options}")
}

// What's on standard error, apart from the progress.
pub fn messages_of(ran: CommandResult) -> List<Text> {
  ran.stderr.lines().filter(line => not line.starts_with("length ")).map(line => copy line)
}

// The pages of the book that a plan saved.
pub fn saved_book(folder: Str = "book") -> List<Text> {
  pages_of(read_file("{folder}/book.html") else panic("the book wasn't saved"))
}

// Follows a plan that should succeed, with just this listing and these warnings. Each listed figure
// has to be on the sheet that the listing gives, and the last on the last.
pub fn expect_book(
  plan_text: Str,
  listing: Str,
  options: Str = "",
  folder: Str = "book",
  warnings: [Text] = [],
) {
  ran = follow(plan_text, options)
  expect ran.exit_code == 0 and ran.stdout == listing
  expect messages_of(ran) == warnings

  pages = saved_book(folder)
  for line in listing.lines() {
    [_, number, degrees, letters, ..] = line.words().list() else panic("the line is too short")
    svg = pages[(number.to_int() else panic("the line has no page")) - 1]
    lefts = letters.bytes.map(letter => letter == 'L')
    if number == "1" {
      // The cover has no recipe to read.
      expect left_turns_of(svg)[..letters.size] == lefts
      continue
    }

    expect moves_of(svg).map(move => move.1) == lefts
    expect svg.contains("then turn {degrees}°") and texts_of(svg).last() == "Page {number}"
  }

  expect listing.lines().last()?.starts_with("page {pages.size} ") == true
}
