// Finds the closest way to lay some syllables over a row of cells.
import ./fit {
  Fit, cell_cost, cost_from, cost_of, count_passed, extra_cost, follows_breaks, is_layout,
  is_paused, may_end, pause_cost,
}
import ./juncture { juncture_at }
import ./rhythm { Cell }
import ./scan { Syllable }
import ./taking { count_ahead, counts_agree, pauses_from, taken_from }

// No other layout that follows the breaks costs less, so a wording that could fit perfectly is
// never shown with a flaw. Nor does one that costs the same run over fewer stops.
pub spec fn is_closest(fit: Fit) -> Bool {
  every cuts: List<Int> {
    if is_layout(fit.cells, fit.syllables, cuts)
        and follows_breaks(fit.cells, fit.syllables, cuts) {
      is_as_close(fit.cells, fit.syllables, fit.cuts, cuts)
    }
  }
}

spec fn is_as_close(cells: [Cell], syllables: [Syllable], cuts: [Int], other: [Int]) -> Bool {
  require is_layout(cells, syllables, cuts) and is_layout(cells, syllables, other)

  (cost, other_cost) = (cost_of(cells, syllables, cuts), cost_of(cells, syllables, other))
  cost < other_cost
    or (cost == other_cost
      and count_passed(cells, syllables, cuts, :stop)
        <= count_passed(cells, syllables, other, :stop))
}

pub fn best_fit(cells: [Cell], take syllables: List<Syllable>) -> Fit {
  require cells.size >= 1
  claim result.cells == cells and result.syllables == syllables
  claim is_closest(result)

  moves = plan(cells, syllables)
  var cuts: List<Int> = [0], has_paused = false
  for at, cell in cells {
    invariant cuts.size == at + 1 and cuts[0] == 0 and 0 <= cuts[at] <= syllables.size
    invariant every done in 0..=at { 0 <= cuts[done] <= cuts[at] }
    invariant has_paused == has_paused_at(cells, cuts, at)
    invariant every done in 0..at { follows_plan(cells, moves, cuts, done) }

    to = moves[at][cuts[at]].given(has_paused).to
    has_paused = cell.has_pause or (has_paused and to == cuts[at])
    cuts.push(to)
  }

  proof plan_is_closest(cells, syllables, moves, cuts, cuts)
  prove every other: List<Int> {
    if is_layout(cells, syllables, other) and follows_breaks(cells, syllables, other) {
      is_as_close(cells, syllables, cuts, other)
    }
  } by {
    if is_layout(cells, syllables, other) { plan_is_closest(cells, syllables, moves, cuts, other) }
  }

  Fit(cells, syllables, cuts)
}

// Where a cell's run ends, and how it and all the later cells then do. Their pauses take some
// `breaks` and `stops`. The breaks come before the cost, and the stops and then the `roughness`
// only settle ties.
data Move { to: Int, breaks: Int, cost: Int, stops: Int, roughness: Int }

// A break or a stop can be taken only once, so it matters whether a pause has already fallen where
// the run begins.
data Moves { unpaused: Move, paused: Move }

fn Moves.given(self, has_paused: Bool) -> read Move {
  if has_paused { @paused } else { @unpaused }
}

// Works back from the last cell, which takes whatever is left. `result[at][from]` has the best
// moves for cell `at`, if its run begins at syllable `from`.
fn plan(cells: [Cell], syllables: [Syllable]) -> List<List<Moves>> {
  require cells.size >= 1
  claim is_plan(cells, syllables, result)

  var moves = List.filled(cells.size, List<Moves>())
  last = cells.size - 1
  end = Move { to: syllables.size, breaks: 0, cost: 0, stops: 0, roughness: 0 }
  moves[last] = List.filled_by(syllables.size + 1, from => {
    only = with_run(cells[last], syllables, from, end)
    Moves { unpaused: only, paused: only }
  })

  takeable = List.filled_by(syllables.size + 1, place => is_takeable(syllables, place))
  for at in reverse 0..last {
    invariant moves.size == cells.size and are_last_moves(cells[last], syllables, moves[last])
    invariant every done in at..last {
      are_best_moves(cells[done], syllables, moves[done + 1], moves[done])
    }

    invariant differ_only_where_takeable(syllables, moves[at])

    moves[at] = best_moves(cells[at], syllables, takeable, moves[at + 1])
  }

  moves
}

fn is_takeable(syllables: [Syllable], place: Int) -> Bool {
  juncture_at(syllables, place) is :break | :stop
}

fn best_moves(cell: Cell, syllables: [Syllable], takeable: [Bool], later: [Moves]) -> List<Moves> {
  require later.size == takeable.size == syllables.size + 1
  proved require every place, is_it in takeable { is_it == is_takeable(syllables, place) }
  proved require differ_only_where_takeable(syllables, later)
  claim are_best_moves(cell, syllables, later, result)
    and differ_only_where_takeable(syllables, result)

  endings = List.filled_by(later.size, to => ending(cell, syllables, to, false, later))
  var moves = List<Moves>()
  for from in 0..later.size {
    invariant moves.size == from and every done, best in moves {
      is_best_move(cell, syllables, done, false, later, best.unpaused)
        and is_best_move(cell, syllables, done, true, later, best.paused)
        and (is_takeable(syllables, done) or best.paused == best.unpaused)
    }

    filled = best_filled(cell, syllables, from, endings)
    prove every to in from + 1..later.size {
      run_score(cell, syllables, from, endings[to])
          == move_score(cell, syllables, from, false, to, later)
        and run_score(cell, syllables, from, endings[to])
          == move_score(cell, syllables, from, true, to, later)
    }

    unpaused = or_empty(cell, syllables, filled, endings[from])
    prove is_best_move(cell, syllables, from, false, later, unpaused)
    paused = if takeable[from] {
      or_empty(cell, syllables, filled, ending(cell, syllables, from, true, later))
    } else {
      unpaused
    }

    prove is_best_move(cell, syllables, from, true, later, paused)
    moves.push(Moves { unpaused, paused })
  }

  moves
}

// All of a move but the run itself, which is the cell's pause and the later cells.
fn ending(cell: Cell, syllables: [Syllable], to: Int, has_paused: Bool, later: [Moves]) -> Move {
  rest = later[to].given(cell.has_pause or has_paused)
  if not cell.has_pause { return Move { ..rest, to } }
  taken = if has_paused { :open } else { juncture_at(syllables, to) }
  Move {
    to,
    breaks: rest.breaks + Int(taken == :break),
    cost: rest.cost + pause_cost(cell, syllables, to),
    stops: rest.stops + Int(taken == :stop),
    roughness: rest.roughness,
  }
}

fn with_run(cell: Cell, syllables: [Syllable], from: Int, end: Move) -> Move {
  Move {
    ..end,
    cost: cell_cost(cell.beat, syllables[from..end.to]) + end.cost,
    roughness: roughness(cell, syllables, from, end.to) + end.roughness,
  }
}

// The best move that puts something in the cell, if any syllables are left. Of equal moves the
// shortest wins, so flaws gather at a phrase's end.
fn best_filled(cell: Cell, syllables: [Syllable], from: Int, endings: [Move]) -> Move? {
  require 0 <= from <= syllables.size and endings.size == syllables.size + 1
  proved require every to, end in endings { end.to == to }
  claim (result is none) == (from == syllables.size)
  claim is_best_filled(cell, syllables, from, endings, syllables.size + 1, result)

  var best: Move? = none
  for to in from + 1..=syllables.size {
    invariant is_best_filled(cell, syllables, from, endings, to, best)

    // Most runs are so long that their extra syllables alone rule them out.
    least = (to - from - 1) * extra_cost + endings[to].cost
    if best is some(found) and endings[to].breaks <= found.breaks and least > found.cost {
      continue
    }

    if not may_end(cell, syllables, to) { continue }
    next = with_run(cell, syllables, from, endings[to])
    if best is some(found) and not is_better(next, found) { continue }
    best = next
  }

  best
}

// A cell is left empty only if that's better than filling it.
fn or_empty(cell: Cell, syllables: [Syllable], filled: Move?, end: Move) -> Move {
  empty = with_run(cell, syllables, end.to, end)
  best = filled else return empty
  if is_better(empty, best) and may_end(cell, syllables, end.to) { empty } else { best }
}

fn is_better(one: Move, other: Move) -> Bool {
  if one.breaks != other.breaks { return one.breaks > other.breaks }
  if one.cost != other.cost { return one.cost < other.cost }
  if one.stops != other.stops { return one.stops > other.stops }
  one.roughness < other.roughness
}

// It reads badly to leave a cell empty in the middle of a word, or to call a stressed syllable the
// extra one.
fn roughness(cell: Cell, syllables: [Syllable], from: Int, to: Int) -> Int {
  if from == to {
    return if to < syllables.size and syllables[to].position > 0 { 1 } else { 0 }
  }

  if to - from == 1 { return 0 }
  stressed = syllables[from..to].count(syllable => syllable.stress == :strong)
  if cell.beat == :weak { stressed } else { max(0, stressed - 1) }
}

// What the plan is proved to make the most of. The roughness is left out.
spec data Score { breaks: Int, cost: Int, stops: Int }

spec fn score(move: Move) -> Score {
  Score { breaks: move.breaks, cost: move.cost, stops: move.stops }
}

spec fn is_as_good(one: Score, other: Score) -> Bool {
  one.breaks > other.breaks
    or (one.breaks == other.breaks
      and (one.cost < other.cost or (one.cost == other.cost and one.stops >= other.stops)))
}

spec fn run_score(cell: Cell, syllables: [Syllable], from: Int, end: Move) -> Score {
  require 0 <= from <= end.to <= syllables.size <= Size.max_items()

  Score { ..score(end), cost: cell_cost(cell.beat, syllables[from..end.to]) + end.cost }
}

// Of the runs that end before `limit`.
spec fn is_best_filled(
  cell: Cell,
  syllables: [Syllable],
  from: Int,
  endings: [Move],
  limit: Int,
  found: Move?,
) -> Bool {
  require 0 <= from < limit <= endings.size == syllables.size + 1
    and syllables.size <= Size.max_items()
  require every to, end in endings { end.to == to }

  best = found else return every to in from + 1..limit { not may_end(cell, syllables, to) }
  from < best.to < limit
    and may_end(cell, syllables, best.to)
    and score(best) == run_score(cell, syllables, from, endings[best.to])
    and every to in from + 1..limit {
      not may_end(cell, syllables, to)
        or is_as_good(score(best), run_score(cell, syllables, from, endings[to]))
    }
}

// How a run of `from..to` does, if the later cells follow the plan.
spec fn move_score(
  cell: Cell,
  syllables: [Syllable],
  from: Int,
  has_paused: Bool,
  to: Int,
  later: [Moves],
) -> Score {
  require 0 <= from <= to <= syllables.size <= Size.max_items() and later.size == syllables.size + 1

  is_again = has_paused and to == from
  rest = later[to].given(cell.has_pause or is_again)
  is_first = cell.has_pause and not is_again
  Score {
    breaks: rest.breaks + Int(is_first and juncture_at(syllables, to) == :break),
    cost: cell_cost(cell.beat, syllables[from..to]) + pause_cost(cell, syllables, to) + rest.cost,
    stops: rest.stops + Int(is_first and juncture_at(syllables, to) == :stop),
  }
}

spec fn is_best_move(
  cell: Cell,
  syllables: [Syllable],
  from: Int,
  has_paused: Bool,
  later: [Moves],
  best: Move,
) -> Bool {
  0 <= from <= best.to <= syllables.size <= Size.max_items()
    and later.size == syllables.size + 1
    and may_end(cell, syllables, best.to)
    and score(best) == move_score(cell, syllables, from, has_paused, best.to, later)
    and every to in from..=syllables.size {
      not may_end(cell, syllables, to)
        or is_as_good(score(best), move_score(cell, syllables, from, has_paused, to, later))
    }
}

spec fn are_best_moves(cell: Cell, syllables: [Syllable], later: [Moves], moves: [Moves]) -> Bool {
  moves.size == syllables.size + 1 and every from, best in moves {
    is_best_move(cell, syllables, from, false, later, best.unpaused)
      and is_best_move(cell, syllables, from, true, later, best.paused)
  }
}

spec fn are_last_moves(cell: Cell, syllables: [Syllable], moves: [Moves]) -> Bool {
  syllables.size <= Size.max_items()
    and moves.size == syllables.size + 1
    and every from, only in moves {
      only.paused == only.unpaused
        and only.paused.to == syllables.size
        and score(only.paused)
          == Score { breaks: 0, cost: cell_cost(cell.beat, syllables[from..]), stops: 0 }
    }
}

spec fn differ_only_where_takeable(syllables: [Syllable], moves: [Moves]) -> Bool {
  syllables.size <= Size.max_items()
    and moves.size == syllables.size + 1
    and every from, both in moves { is_takeable(syllables, from) or both.paused == both.unpaused }
}

spec fn is_plan(cells: [Cell], syllables: [Syllable], moves: [List<Moves>]) -> Bool {
  last = cells.size - 1
  moves.size == cells.size
    and last >= 0
    and are_last_moves(cells[last], syllables, moves[last])
    and every at in 0..last {
      are_best_moves(cells[at], syllables, moves[at + 1], moves[at])
    }
}

// Whether a pause has already fallen where the run of cell `at` begins.
spec fn has_paused_at(cells: [Cell], cuts: [Int], at: Int) -> Bool {
  require 0 <= at <= cells.size and at < cuts.size

  any done in 0..at { cells[done].has_pause and cuts[done + 1] == cuts[at] }
}

spec fn follows_plan(cells: [Cell], moves: [List<Moves>], cuts: [Int], at: Int) -> Bool {
  0 <= at < cells.size == moves.size
    and at + 1 < cuts.size
    and 0 <= cuts[at] < moves[at].size
    and cuts[at + 1] == moves[at][cuts[at]].given(has_paused_at(cells, cuts, at)).to
}

spec fn layout_score(cells: [Cell], syllables: [Syllable], cuts: [Int], at: Int) -> Score {
  require is_layout(cells, syllables, cuts) and 0 <= at <= cells.size

  Score {
    breaks: taken_from(cells, syllables, cuts, at, :break),
    cost: cost_from(cells, syllables, cuts, at),
    stops: taken_from(cells, syllables, cuts, at, :stop),
  }
}

// A layout that follows the plan follows the breaks, and no other that does is closer.
proof fn plan_is_closest(
  cells: [Cell],
  syllables: [Syllable],
  moves: [List<Moves>],
  cuts: [Int],
  other: [Int],
) {
  require is_plan(cells, syllables, moves)
    and is_layout(cells, syllables, cuts)
    and is_layout(cells, syllables, other)
  require every at in 0..cells.size { follows_plan(cells, moves, cuts, at) }
  claim follows_breaks(cells, syllables, cuts)
  claim if follows_breaks(cells, syllables, other) { is_as_close(cells, syllables, cuts, other) }

  plan_is_best(cells, syllables, moves, cuts, 0)
  plan_is_best(cells, syllables, moves, other, 0)
  plan_takes_most(cells, syllables, moves, 0, 0, false)
  counts_agree(cells, syllables, cuts)
  counts_agree(cells, syllables, other)
}

// No layout does better than the plan says, and one that follows the plan does just that.
proof fn plan_is_best(
  cells: [Cell],
  syllables: [Syllable],
  moves: [List<Moves>],
  cuts: [Int],
  from: Int,
) {
  require is_plan(cells, syllables, moves) and is_layout(cells, syllables, cuts)
  require 0 <= from < cells.size
  decreases cells.size - from

  spec planned = score(moves[from][cuts[from]].given(has_paused_at(cells, cuts, from)))
  claim is_as_good(planned, layout_score(cells, syllables, cuts, from))
  claim if every at in from..cells.size { follows_plan(cells, moves, cuts, at) } {
    planned == layout_score(cells, syllables, cuts, from)
  }

  if from + 1 < cells.size {
    is_again = has_paused_at(cells, cuts, from) and cuts[from + 1] == cuts[from]
    prove is_paused(cells, cuts, from, cuts[from + 1]) == is_again
    prove has_paused_at(cells, cuts, from + 1) == (cells[from].has_pause or is_again)
    plan_is_best(cells, syllables, moves, cuts, from + 1)
  }
}

// Each pause could take the next break, until one or the other runs out, and the plan does as well.
proof fn plan_takes_most(
  cells: [Cell],
  syllables: [Syllable],
  moves: [List<Moves>],
  at: Int,
  from: Int,
  has_paused: Bool,
) {
  require is_plan(cells, syllables, moves) and 0 <= at < cells.size and 0 <= from <= syllables.size
  decreases cells.size - at
  claim moves[at][from].given(has_paused).breaks
    >= min(pauses_from(cells, at), count_ahead(syllables, from + Int(has_paused), :break))

  if at + 1 < cells.size {
    to = if cells[at].has_pause { next_break(syllables, from + Int(has_paused)) } else { from }
    prove is_as_good(
      score(moves[at][from].given(has_paused)),
      move_score(cells[at], syllables, from, has_paused, to, moves[at + 1]),
    )
    plan_takes_most(cells, syllables, moves, at + 1, to, cells[at].has_pause or has_paused)
  }
}

// The end of the row stands in, if there's none.
spec fn next_break(syllables: [Syllable], place: Int) -> Int {
  require place >= 0 and syllables.size <= Size.max_items()
  decreases syllables.size - place
  claim min(place, syllables.size) <= result <= syllables.size
  claim result == syllables.size or juncture_at(syllables, result) == :break
  claim count_ahead(syllables, result, :break) == count_ahead(syllables, place, :break)

  if place >= syllables.size { return syllables.size }
  if juncture_at(syllables, place) == :break { place } else { next_break(syllables, place + 1) }
}
