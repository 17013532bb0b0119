// Finds the closest way to lay some syllables over a row of cells.
import ./fit {
  Fit, cell_cost, cost_of, count_passed, extra_cost, follows_breaks, is_layout, may_end, pause_cost,
}
import ./juncture { juncture_at }
import ./rhythm { Cell }
import ./scan { Syllable }

// No other layout that follows the breaks costs less, so a wording that could fit perfectly is
// never shown with a flaw. Nor does one that costs the same run over fewer stops.
pub spec fn is_closest(fit: Fit) -> Bool {
  every cuts: List<Int> {
    if is_layout(fit.cells, fit.syllables, cuts)
        and follows_breaks(fit.cells, fit.syllables, cuts) {
      cost = cost_of(fit.cells, fit.syllables, cuts)
      fit.cost < cost
        or (fit.cost == cost
          and fit.run_over <= count_passed(fit.cells, fit.syllables, cuts, :stop))
    }
  }
}

pub fn best_fit(cells: [Cell], take syllables: List<Syllable>) -> Fit {
  require cells.size >= 1
  claim result.cells == cells and result.syllables == syllables
  claim is_closest(result)

  moves = plan(cells, syllables)
  var cuts: List<Int> = [0], has_paused = false
  for at, cell in cells {
    to = moves[at][cuts[at]].given(has_paused).to
    has_paused = cell.has_pause or (has_paused and to == cuts[at])
    cuts.push(to)
  }

  Fit(cells, syllables, cuts)
}

// Where a cell's run ends, and how it and all the later cells then do. Their pauses take some
// `breaks` and `stops`. The breaks come before the cost, and the stops and then the `roughness`
// only settle ties.
data Move { to: Int, breaks: Int, cost: Int, stops: Int, roughness: Int }

// A break or a stop can be taken only once, so it matters whether a pause has already fallen where
// the run begins.
data Moves { unpaused: Move, paused: Move }

fn Moves.given(self, has_paused: Bool) -> read Move {
  if has_paused { @paused } else { @unpaused }
}

// Works back from the last cell, which takes whatever is left. `result[at][from]` has the best
// moves for cell `at`, if its run begins at syllable `from`.
fn plan(cells: [Cell], syllables: [Syllable]) -> List<List<Moves>> {
  require cells.size >= 1

  var moves = List.filled(cells.size, List<Moves>())
  last = cells.size - 1
  end = Move { to: syllables.size, breaks: 0, cost: 0, stops: 0, roughness: 0 }
  moves[last] = List.filled_by(syllables.size + 1, from => {
    only = with_run(cells[last], syllables, from, end)
    Moves { unpaused: only, paused: only }
  })

  takeable = List.filled_by(syllables.size + 1, place => is_takeable(syllables, place))
  for at in reverse 0..last {
    moves[at] = best_moves(cells[at], syllables, takeable, moves[at + 1])
  }

  moves
}

fn is_takeable(syllables: [Syllable], place: Int) -> Bool {
  juncture_at(syllables, place) is :break | :stop
}

fn best_moves(cell: Cell, syllables: [Syllable], takeable: [Bool], later: [Moves]) -> List<Moves> {
  require later.size == takeable.size == syllables.size + 1

  endings = List.filled_by(later.size, to => ending(cell, syllables, to, false, later))
  List.filled_by(later.size, from => {
    filled = best_filled(cell, syllables, from, endings)
    unpaused = or_empty(cell, syllables, filled, endings[from])
    if not takeable[from] { return Moves { unpaused, paused: unpaused } }

    Moves {
      unpaused,
      paused: or_empty(cell, syllables, filled, ending(cell, syllables, from, true, later)),
    }
  })
}

// All of a move but the run itself, which is the cell's pause and the later cells.
fn ending(cell: Cell, syllables: [Syllable], to: Int, has_paused: Bool, later: [Moves]) -> Move {
  rest = later[to].given(cell.has_pause or has_paused)
  if not cell.has_pause { return Move { ..rest, to } }
  taken = if has_paused { :open } else { juncture_at(syllables, to) }
  Move {
    to,
    breaks: rest.breaks + Int(taken == :break),
    cost: rest.cost + pause_cost(cell, syllables, to),
    stops: rest.stops + Int(taken == :stop),
    roughness: rest.roughness,
  }
}

fn with_run(cell: Cell, syllables: [Syllable], from: Int, end: Move) -> Move {
  Move {
    ..end,
    cost: cell_cost(cell.beat, syllables[from..end.to]) + end.cost,
    roughness: roughness(cell, syllables, from, end.to) + end.roughness,
  }
}

// The best move that puts something in the cell, if any syllables are left. Of equal moves the
// shortest wins, so flaws gather at a phrase's end.
fn best_filled(cell: Cell, syllables: [Syllable], from: Int, endings: [Move]) -> Move? {
  var best: Move? = none
  for to in from + 1..=syllables.size {
    // Most runs are so long that their extra syllables alone rule them out.
    least = (to - from - 1) * extra_cost + endings[to].cost
    if best is some(found) and endings[to].breaks <= found.breaks and least > found.cost {
      continue
    }

    if not may_end(cell, syllables, to) { continue }
    next = with_run(cell, syllables, from, endings[to])
    if best is some(found) and not is_better(next, found) { continue }
    best = next
  }

  best
}

// A cell is left empty only if that's better than filling it.
fn or_empty(cell: Cell, syllables: [Syllable], filled: Move?, end: Move) -> Move {
  empty = with_run(cell, syllables, end.to, end)
  best = filled else return empty
  if is_better(empty, best) and may_end(cell, syllables, end.to) { empty } else { best }
}

fn is_better(one: Move, other: Move) -> Bool {
  if one.breaks != other.breaks { return one.breaks > other.breaks }
  if one.cost != other.cost { return one.cost < other.cost }
  if one.stops != other.stops { return one.stops > other.stops }
  one.roughness < other.roughness
}

// It reads badly to leave a cell empty in the middle of a word, or to call a stressed syllable the
// extra one.
fn roughness(cell: Cell, syllables: [Syllable], from: Int, to: Int) -> Int {
  if from == to {
    return if to < syllables.size and syllables[to].position > 0 { 1 } else { 0 }
  }

  if to - from == 1 { return 0 }
  stressed = syllables[from..to].count(syllable => syllable.stress == :strong)
  if cell.beat == :weak { stressed } else { max(0, stressed - 1) }
}
