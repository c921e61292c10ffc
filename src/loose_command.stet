// `rosettes ANGLE MAX_LENGTH`, which saves a search's richest figures as loose pages.
import io
import ./folder { save_loose_pages }
import ./report
import ./search { Request, rank_figures }

pub data NothingToColor {}

pub NothingToColor is Shown {
  fn text(self) -> LogLine { "every figure has a region that's narrower than --min-width" }
}

pub fn make_loose_pages(request: Request, out: Path) {
  // What's saved is the whole search's ranking, and an empty one never replaces earlier pages.
  claim before save_loose_pages(_, angle, ranking) {
    angle == request.search.angle
      and not ranking.figures.is_empty()
      and request.allows(ranking)
      and request.is_searched(ranking, request.search.max_length)
  }

  claim never uses files except [io.make_folders, save_loose_pages]
  claim if succeeds { save_loose_pages returned _ }

  io.make_folders(out)  // A bad folder should be reported before a long search.
  ranking = rank_figures(request, report.show_progress)
  if ranking.figures.is_empty() { fail NothingToColor {} }

  save_loose_pages(out, request.search.angle, ranking)
  report.list_loose_pages(request.search.angle, ranking)
}
