// What a run prints when it goes well: its progress, its warnings and its listing.
import io
import ./choice { Choice }
import ./figure { Figure }
import ./folder { page_name }
import ./layout { Layout }
import ./ranking { Ranking }
import ./search { Tally }
import ./walk { Angle }

pub fn show_progress(tally: Tally) {
  io.print_error("length {tally.length}: {tally.closed} of {tally.tried} close")
}

// The warning for a `best` that found fewer figures than it asked for.
pub fn shortfall(chosen: Choice) -> Text? {
  Choice { entry, figures } = chosen
  :best(search) = entry.wish else return none
  if figures.size == search.count { return none }
  "rosettes: line {entry.line}: warning: found only {figures.size} of {search.count} figures"
}

pub fn list_loose_pages(angle: Angle, ranking: Ranking) {
  for index, figure in ranking.figures {
    Console.print("{page_name(angle, index + 1)}  {summary(figure)}")
  }
}

pub fn list_book(layout: Layout) {
  if layout.cover is some(figure) { list_book_page(1, figure) }
  for index, plate in layout.plates { list_book_page(layout.page_of(index), plate.figure) }
}

fn list_book_page(number: Int, figure: Figure) {
  Console.print("page {number}  {figure.walk.recipe.angle.degrees} {summary(figure)}")
}

fn summary(figure: Figure) -> Text {
  letters = figure.walk.recipe.turns.map(turn => if turn is :left { "L" } else { "R" }).join("")
  "{letters} x{figure.walk.rounds}  {figure.regions_in_shapes()}, richness {figure.richness}"
}
