// Finds the closest way to lay some syllables over a row of cells. The invariants and proof steps
// here lean on search_proof.stet, and the search can be read without them.
import ./fit {
  Fit, cell_cost, cost_from, cost_of, count_passed, extra_cost, follows_breaks, is_layout,
  is_paused, may_end, pause_cost,
}
import ./juncture { juncture_at }
import ./rhythm { Cell }
import ./scan { Syllable }
import ./taking { count_ahead, counts_agree, pauses_from, taken_from }

part search_proof

// No other layout that follows the breaks costs less, so a wording that could fit perfectly is
// never shown with a flaw. Nor does one that costs the same run over fewer stops.
pub spec fn is_closest(fit: Fit) -> Bool {
  every cuts: List<Int> {
    if is_layout(fit.cells, fit.syllables, cuts)
        and follows_breaks(fit.cells, fit.syllables, cuts) {
      is_as_close(fit.cells, fit.syllables, fit.cuts, cuts)
    }
  }
}

spec fn is_as_close(cells: [Cell], syllables: [Syllable], cuts: [Int], other: [Int]) -> Bool {
  require is_layout(cells, syllables, cuts) and is_layout(cells, syllables, other)

  (cost, other_cost) = (cost_of(cells, syllables, cuts), cost_of(cells, syllables, other))
  cost < other_cost
    or (cost == other_cost
      and count_passed(cells, syllables, cuts, :stop)
        <= count_passed(cells, syllables, other, :stop))
}

pub fn best_fit(cells: [Cell], take syllables: List<Syllable>) -> Fit {
  require cells.size >= 1
  claim result.cells == cells and result.syllables == syllables
  claim is_closest(result)

  moves = plan(cells, syllables)
  var cuts: List<Int> = [0], has_paused = false
  for at, cell in cells {
    invariant cuts.size == at + 1 and cuts[0] == 0 and 0 <= cuts[at] <= syllables.size
    invariant every done in 0..=at { 0 <= cuts[done] <= cuts[at] }
    invariant has_paused == has_paused_at(cells, cuts, at)
    invariant every done in 0..at { follows_plan(cells, moves, cuts, done) }

    to = moves[at][cuts[at]].given(has_paused).to
    has_paused = cell.has_pause or (has_paused and to == cuts[at])
    cuts.push(to)
  }

  proof plan_is_closest(cells, syllables, moves, cuts, cuts)
  prove every other: List<Int> {
    if is_layout(cells, syllables, other) and follows_breaks(cells, syllables, other) {
      is_as_close(cells, syllables, cuts, other)
    }
  } by {
    if is_layout(cells, syllables, other) { plan_is_closest(cells, syllables, moves, cuts, other) }
  }

  Fit(cells, syllables, cuts)
}

// Where a cell's run ends, and how it and all the later cells then do. Their pauses take some
// `breaks` and `stops`. The breaks come before the cost, and the stops and then the `roughness`
// only settle ties.
data Move { to: Int, breaks: Int, cost: Int, stops: Int, roughness: Int }

// A break or a stop can be taken only once, so it matters whether a pause has already fallen where
// the run begins.
data Moves { unpaused: Move, paused: Move }

fn Moves.given(self, has_paused: Bool) -> read Move {
  if has_paused { @paused } else { @unpaused }
}

// Works back from the last cell, which takes whatever is left. `result[at][from]` has the best
// moves for cell `at`, if its run begins at syllable `from`.
fn plan(cells: [Cell], syllables: [Syllable]) -> List<List<Moves>> {
  require cells.size >= 1
  claim is_plan(cells, syllables, result)

  var moves = List.filled(cells.size, List<Moves>())
  last = cells.size - 1
  end = Move { to: syllables.size, breaks: 0, cost: 0, stops: 0, roughness: 0 }
  moves[last] = List.filled_by(syllables.size + 1, from => {
    only = with_run(cells[last], syllables, from, end)
    Moves { unpaused: only, paused: only }
  })

  // This is the same for every cell, so it's worked out once.
  takeable = List.filled_by(syllables.size + 1, place => is_takeable(syllables, place))
  for at in reverse 0..last {
    invariant moves.size == cells.size and are_last_moves(cells[last], syllables, moves[last])
    invariant every done in at..last {
      are_best_moves(cells[done], syllables, moves[done + 1], moves[done])
    }

    invariant differ_only_where_takeable(syllables, moves[at])

    moves[at] = best_moves(cells[at], syllables, takeable, moves[at + 1])
  }

  moves
}

// Whether a pause here would have a break or a stop to take.
fn is_takeable(syllables: [Syllable], place: Int) -> Bool {
  juncture_at(syllables, place) is :break | :stop
}

// The best moves for one cell, from each place. This runs for every cell of up to 2,000 wordings at
// each keystroke, so it has two shortcuts, neither of which changes its answer.
fn best_moves(cell: Cell, syllables: [Syllable], takeable: [Bool], later: [Moves]) -> List<Moves> {
  require later.size == takeable.size == syllables.size + 1
  proved require every place, is_it in takeable { is_it == is_takeable(syllables, place) }
  proved require differ_only_where_takeable(syllables, later)
  claim are_best_moves(cell, syllables, later, result)
    and differ_only_where_takeable(syllables, result)

  // A filled run's ending doesn't depend on where it begins, so all the runs that end at one place
  // share it.
  endings = List.filled_by(later.size, to => ending(cell, syllables, to, false, later))
  var moves = List<Moves>()
  for from in 0..later.size {
    invariant moves.size == from and every done, best in moves {
      is_best_move(cell, syllables, done, false, later, best.unpaused)
        and is_best_move(cell, syllables, done, true, later, best.paused)
        and (is_takeable(syllables, done) or best.paused == best.unpaused)
    }

    filled = best_filled(cell, syllables, from, endings)
    prove every to in from + 1..later.size {
      run_merit(cell, syllables, from, endings[to])
          == move_merit(cell, syllables, from, false, to, later)
        and run_merit(cell, syllables, from, endings[to])
          == move_merit(cell, syllables, from, true, to, later)
    }

    unpaused = or_empty(cell, syllables, filled, endings[from])
    prove is_best_move(cell, syllables, from, false, later, unpaused)

    // An earlier pause matters only where there's something to take, and most places have nothing.
    paused = if takeable[from] {
      or_empty(cell, syllables, filled, ending(cell, syllables, from, true, later))
    } else {
      unpaused
    }

    prove is_best_move(cell, syllables, from, true, later, paused)
    moves.push(Moves { unpaused, paused })
  }

  moves
}

// All of a move but the run itself, which is the cell's pause and the later cells.
fn ending(cell: Cell, syllables: [Syllable], to: Int, has_paused: Bool, later: [Moves]) -> Move {
  rest = later[to].given(cell.has_pause or has_paused)
  if not cell.has_pause { return Move { ..rest, to } }
  taken = if has_paused { :open } else { juncture_at(syllables, to) }
  Move {
    to,
    breaks: rest.breaks + Int(taken == :break),
    cost: rest.cost + pause_cost(cell, syllables, to),
    stops: rest.stops + Int(taken == :stop),
    roughness: rest.roughness,
  }
}

fn with_run(cell: Cell, syllables: [Syllable], from: Int, end: Move) -> Move {
  Move {
    ..end,
    cost: cell_cost(cell.beat, syllables[from..end.to]) + end.cost,
    roughness: roughness(cell, syllables, from, end.to) + end.roughness,
  }
}

// The best move that puts something in the cell, if any syllables are left. Of equal moves the
// shortest wins, so flaws gather at a phrase's end.
fn best_filled(cell: Cell, syllables: [Syllable], from: Int, endings: [Move]) -> Move? {
  require 0 <= from <= syllables.size and endings.size == syllables.size + 1
  proved require every to, end in endings { end.to == to }
  claim (result is none) == (from == syllables.size)
  claim is_best_filled(cell, syllables, from, endings, syllables.size + 1, result)

  var best: Move? = none
  for to in from + 1..=syllables.size {
    invariant is_best_filled(cell, syllables, from, endings, to, best)

    // Most runs are so long that their extra syllables alone rule them out.
    least = (to - from - 1) * extra_cost + endings[to].cost
    if best is some(found) and endings[to].breaks <= found.breaks and least > found.cost {
      continue
    }

    if not may_end(cell, syllables, to) { continue }
    next = with_run(cell, syllables, from, endings[to])
    if best is some(found) and not is_better(next, found) { continue }
    best = next
  }

  best
}

// A cell is left empty only if that's better than filling it.
fn or_empty(cell: Cell, syllables: [Syllable], filled: Move?, end: Move) -> Move {
  empty = with_run(cell, syllables, end.to, end)
  best = filled else return empty
  if is_better(empty, best) and may_end(cell, syllables, end.to) { empty } else { best }
}

fn is_better(one: Move, other: Move) -> Bool {
  if one.breaks != other.breaks { return one.breaks > other.breaks }
  if one.cost != other.cost { return one.cost < other.cost }
  if one.stops != other.stops { return one.stops > other.stops }
  one.roughness < other.roughness
}

// It reads badly to leave a cell empty in the middle of a word, or to call a stressed syllable the
// extra one.
fn roughness(cell: Cell, syllables: [Syllable], from: Int, to: Int) -> Int {
  if from == to {
    return if to < syllables.size and syllables[to].position > 0 { 1 } else { 0 }
  }

  if to - from == 1 { return 0 }
  stressed = syllables[from..to].count(syllable => syllable.stress == :strong)
  if cell.beat == :weak { stressed } else { max(0, stressed - 1) }
}
