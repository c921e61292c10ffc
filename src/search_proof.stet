// Why counting through the lists misses none of them. None of this is built.
part of search

// A list's place in alphabetical order, which is its turns read as a binary number.
spec fn ordinal(turns: [Turn]) -> Int {
  claim result >= 0
  claim if turns.all(turn => turn is :left) { result == 0 }

  last = turns.last() else return 0
  2 * ordinal(turns[..turns.size - 1]) + (if last is :right { 1 } else { 0 })
}

// Each of the first `count` lists of this length has been judged, or is waiting in the batch.
spec fn Request.has_tried(
  self,
  ranking: Ranking,
  batch: [Recipe],
  length: Int,
  count: Int,
) -> Bool {
  every recipe: Recipe {
    if @search.covers(recipe) and recipe.turns.size == length and ordinal(recipe.turns) < count {
      batch.has(recipe) or @is_judged(ranking, recipe)
    }
  }
}

spec fn is_last(turns: [Turn]) -> Bool {
  every other: List<Turn> {
    if other.size == turns.size and other.first() is some(:left) {
      ordinal(other) <= ordinal(turns)
    }
  }
}

proof fn ordinals_differ(a: [Turn], b: [Turn]) {
  about ordinal(a), ordinal(b)
  claim if a.size == b.size and ordinal(a) == ordinal(b) { a == b }

  if a.size > 0 and b.size > 0 { ordinals_differ(a[..a.size - 1], b[..b.size - 1]) }
}

proof fn all_rights_come_last(turns: [Turn]) {
  require every i in 1..turns.size { turns[i] is :right }
  claim is_last(turns)
}

proof fn carry_adds_one(before: [Turn], after: [Turn], index: Int) {
  require before.size == after.size, 0 <= index < before.size
  require every i in 0..index { after[i] == before[i] }
  require before[index] is :left, after[index] is :right
  require every i in index + 1..before.size { before[i] is :right and after[i] is :left }
  claim ordinal(after) == ordinal(before) + 1

  last = before.size - 1
  if index < last { carry_adds_one(before[..last], after[..last], index) }
}
