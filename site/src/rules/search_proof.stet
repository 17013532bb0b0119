// Proves that the plan in search.stet gives the closest layout. None of it is built.
part of search

// What the plan is proved to make the most of. The roughness is left out.
spec data Merit { breaks: Int, cost: Int, stops: Int }

spec fn merit_of(move: Move) -> Merit {
  Merit { breaks: move.breaks, cost: move.cost, stops: move.stops }
}

spec fn is_as_good(one: Merit, other: Merit) -> Bool {
  one.breaks > other.breaks
    or (one.breaks == other.breaks
      and (one.cost < other.cost or (one.cost == other.cost and one.stops >= other.stops)))
}

spec fn run_merit(cell: Cell, syllables: [Syllable], from: Int, end: Move) -> Merit {
  require 0 <= from <= end.to <= syllables.size <= Size.max_items()

  Merit { ..merit_of(end), cost: cell_cost(cell.beat, syllables[from..end.to]) + end.cost }
}

// Of the runs that end before `limit`.
spec fn is_best_filled(
  cell: Cell,
  syllables: [Syllable],
  from: Int,
  endings: [Move],
  limit: Int,
  found: Move?,
) -> Bool {
  require 0 <= from < limit <= endings.size == syllables.size + 1
    and syllables.size <= Size.max_items()
  require every to, end in endings { end.to == to }

  best = found else return every to in from + 1..limit { not may_end(cell, syllables, to) }
  from < best.to < limit
    and may_end(cell, syllables, best.to)
    and merit_of(best) == run_merit(cell, syllables, from, endings[best.to])
    and every to in from + 1..limit {
      not may_end(cell, syllables, to)
        or is_as_good(merit_of(best), run_merit(cell, syllables, from, endings[to]))
    }
}

// How a run of `from..to` does, if the later cells follow the plan.
spec fn move_merit(
  cell: Cell,
  syllables: [Syllable],
  from: Int,
  has_paused: Bool,
  to: Int,
  later: [Moves],
) -> Merit {
  require 0 <= from <= to <= syllables.size <= Size.max_items() and later.size == syllables.size + 1

  is_again = has_paused and to == from
  rest = later[to].given(cell.has_pause or is_again)
  is_first = cell.has_pause and not is_again
  Merit {
    breaks: rest.breaks + Int(is_first and juncture_at(syllables, to) == :break),
    cost: cell_cost(cell.beat, syllables[from..to]) + pause_cost(cell, syllables, to) + rest.cost,
    stops: rest.stops + Int(is_first and juncture_at(syllables, to) == :stop),
  }
}

spec fn is_best_move(
  cell: Cell,
  syllables: [Syllable],
  from: Int,
  has_paused: Bool,
  later: [Moves],
  best: Move,
) -> Bool {
  0 <= from <= best.to <= syllables.size <= Size.max_items()
    and later.size == syllables.size + 1
    and may_end(cell, syllables, best.to)
    and merit_of(best) == move_merit(cell, syllables, from, has_paused, best.to, later)
    and every to in from..=syllables.size {
      not may_end(cell, syllables, to)
        or is_as_good(merit_of(best), move_merit(cell, syllables, from, has_paused, to, later))
    }
}

spec fn are_best_moves(cell: Cell, syllables: [Syllable], later: [Moves], moves: [Moves]) -> Bool {
  moves.size == syllables.size + 1 and every from, best in moves {
    is_best_move(cell, syllables, from, false, later, best.unpaused)
      and is_best_move(cell, syllables, from, true, later, best.paused)
  }
}

spec fn are_last_moves(cell: Cell, syllables: [Syllable], moves: [Moves]) -> Bool {
  syllables.size <= Size.max_items()
    and moves.size == syllables.size + 1
    and every from, only in moves {
      only.paused == only.unpaused
        and only.paused.to == syllables.size
        and merit_of(only.paused)
          == Merit { breaks: 0, cost: cell_cost(cell.beat, syllables[from..]), stops: 0 }
    }
}

// This is what lets `best_moves` use one move for both cases where there's nothing to take. It
// needs that to be true of the next cell's moves, since an empty run hands the question on to them.
spec fn differ_only_where_takeable(syllables: [Syllable], moves: [Moves]) -> Bool {
  syllables.size <= Size.max_items()
    and moves.size == syllables.size + 1
    and every from, both in moves { is_takeable(syllables, from) or both.paused == both.unpaused }
}

spec fn is_plan(cells: [Cell], syllables: [Syllable], moves: [List<Moves>]) -> Bool {
  last = cells.size - 1
  moves.size == cells.size
    and last >= 0
    and are_last_moves(cells[last], syllables, moves[last])
    and every at in 0..last {
      are_best_moves(cells[at], syllables, moves[at + 1], moves[at])
    }
}

// Whether a pause has already fallen where the run of cell `at` begins.
spec fn has_paused_at(cells: [Cell], cuts: [Int], at: Int) -> Bool {
  require 0 <= at <= cells.size and at < cuts.size

  any done in 0..at { cells[done].has_pause and cuts[done + 1] == cuts[at] }
}

spec fn follows_plan(cells: [Cell], moves: [List<Moves>], cuts: [Int], at: Int) -> Bool {
  0 <= at < cells.size == moves.size
    and at + 1 < cuts.size
    and 0 <= cuts[at] < moves[at].size
    and cuts[at + 1] == moves[at][cuts[at]].given(has_paused_at(cells, cuts, at)).to
}

spec fn layout_merit(cells: [Cell], syllables: [Syllable], cuts: [Int], at: Int) -> Merit {
  require is_layout(cells, syllables, cuts) and 0 <= at <= cells.size

  Merit {
    breaks: taken_from(cells, syllables, cuts, at, :break),
    cost: cost_from(cells, syllables, cuts, at),
    stops: taken_from(cells, syllables, cuts, at, :stop),
  }
}

// A layout that follows the plan follows the breaks, and no other that does is closer.
proof fn plan_is_closest(
  cells: [Cell],
  syllables: [Syllable],
  moves: [List<Moves>],
  cuts: [Int],
  other: [Int],
) {
  require is_plan(cells, syllables, moves)
    and is_layout(cells, syllables, cuts)
    and is_layout(cells, syllables, other)
  require every at in 0..cells.size { follows_plan(cells, moves, cuts, at) }
  claim follows_breaks(cells, syllables, cuts)
  claim if follows_breaks(cells, syllables, other) { is_as_close(cells, syllables, cuts, other) }

  plan_is_best(cells, syllables, moves, cuts, 0)
  plan_is_best(cells, syllables, moves, other, 0)
  plan_takes_most(cells, syllables, moves, 0, 0, false)
  counts_agree(cells, syllables, cuts)
  counts_agree(cells, syllables, other)
}

// No layout does better than the plan says, and one that follows the plan does just that.
proof fn plan_is_best(
  cells: [Cell],
  syllables: [Syllable],
  moves: [List<Moves>],
  cuts: [Int],
  from: Int,
) {
  require is_plan(cells, syllables, moves) and is_layout(cells, syllables, cuts)
  require 0 <= from < cells.size
  decreases cells.size - from

  spec planned = merit_of(moves[from][cuts[from]].given(has_paused_at(cells, cuts, from)))
  claim is_as_good(planned, layout_merit(cells, syllables, cuts, from))
  claim if every at in from..cells.size { follows_plan(cells, moves, cuts, at) } {
    planned == layout_merit(cells, syllables, cuts, from)
  }

  if from + 1 < cells.size {
    is_again = has_paused_at(cells, cuts, from) and cuts[from + 1] == cuts[from]
    prove is_paused(cells, cuts, from, cuts[from + 1]) == is_again
    prove has_paused_at(cells, cuts, from + 1) == (cells[from].has_pause or is_again)
    plan_is_best(cells, syllables, moves, cuts, from + 1)
  }
}

// Each pause could take the next break, until one or the other runs out, and the plan does as well.
proof fn plan_takes_most(
  cells: [Cell],
  syllables: [Syllable],
  moves: [List<Moves>],
  at: Int,
  from: Int,
  has_paused: Bool,
) {
  require is_plan(cells, syllables, moves) and 0 <= at < cells.size and 0 <= from <= syllables.size
  decreases cells.size - at
  claim moves[at][from].given(has_paused).breaks
    >= min(pauses_from(cells, at), count_ahead(syllables, from + Int(has_paused), :break))

  if at + 1 < cells.size {
    to = if cells[at].has_pause { next_break(syllables, from + Int(has_paused)) } else { from }
    prove is_as_good(
      merit_of(moves[at][from].given(has_paused)),
      move_merit(cells[at], syllables, from, has_paused, to, moves[at + 1]),
    )
    plan_takes_most(cells, syllables, moves, at + 1, to, cells[at].has_pause or has_paused)
  }
}

// The end of the row stands in, if there's none.
spec fn next_break(syllables: [Syllable], place: Int) -> Int {
  require place >= 0 and syllables.size <= Size.max_items()
  decreases syllables.size - place
  claim min(place, syllables.size) <= result <= syllables.size
  claim result == syllables.size or juncture_at(syllables, result) == :break
  claim count_ahead(syllables, result, :break) == count_ahead(syllables, place, :break)

  if place >= syllables.size { return syllables.size }
  if juncture_at(syllables, place) == :break { place } else { next_break(syllables, place + 1) }
}
