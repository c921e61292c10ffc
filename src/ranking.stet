// Keeps the richest of the figures that it's offered, each one once.
import ./figure { Figure }

pub type FigureCount = Int where it >= 1

pub type Ranking { pub readonly max_size: FigureCount, pub readonly figures: List<Figure> }
  claim @figures.size <= @max_size
  claim every later in 0..@figures.size {
    every earlier in 0..later { @figures[earlier].drawing != @figures[later].drawing }
  }
  claim every later in 0..@figures.size {
    every earlier in 0..later { @figures[earlier].richness >= @figures[later].richness }
  }

pub fn Ranking.new(max_size: FigureCount) -> Ranking { Ranking { max_size, figures: [] } }

// A figure that's no richer than this needn't be offered.
pub fn Ranking.richness_to_beat(self) -> Int {
  claim every figure: Figure {
    if 0 < figure.richness <= result { @accounts_for(figure) }
  }

  if @figures.size < @max_size { 0 } else { @figures[@max_size - 1].richness }
}

// Of two figures that are the same, or are equally rich, the one that's offered first wins.
pub fn Ranking.offer(edit self, take figure: Figure) {
  // A figure is only left out if it's a repeat, or the ranking is full of others at least as rich.
  claim @figures.any(kept => kept.drawing == (old figure).drawing) or @outranks(old figure)
  claim every earlier in old @figures { @figures.has(earlier) or @outranks(earlier) }
  claim every kept in @figures { kept == old figure or (old @figures).has(kept) }

  // What's offered is accounted for, and no later offer undoes that.
  claim @accounts_for(old figure)
  claim every other: Figure {
    if (old self).accounts_for(other) { @accounts_for(other) }
  }

  if @figures.any(kept => kept.drawing == figure.drawing) { return }
  place = @figures.find_where(kept => kept.richness < figure.richness) else @figures.size
  @figures.insert(place, figure)
  @figures.truncate(@max_size)
}

spec fn Ranking.outranks(self, figure: Figure) -> Bool {
  @figures.size == @max_size and every kept in @figures { kept.richness >= figure.richness }
}

// The figure's drawing is in the ranking, or one way to walk it lost to every figure in a full
// ranking. That each way to walk a drawing gets the same score is only tested.
pub spec fn Ranking.accounts_for(self, figure: Figure) -> Bool {
  opaque

  any twin: Figure {
    twin.drawing == figure.drawing and (@figures.has(twin) or @outranks(twin))
  }
}
