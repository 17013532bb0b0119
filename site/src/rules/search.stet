// Finds the cheapest way to lay some syllables over a row of cells.
import ./fit { Fit, cell_cost, cost_from, extra_cost, is_layout, may_end, pause_cost }
import ./rhythm { Cell }
import ./scan { Syllable }

// No other layout costs less, so a wording that could fit perfectly is never shown with a flaw.
pub spec fn is_cheapest(fit: Fit) -> Bool {
  every cuts: List<Int> {
    if is_layout(fit.cells, fit.syllables, cuts) {
      fit.cost <= cost_from(fit.cells, fit.syllables, cuts, 0)
    }
  }
}

pub fn best_fit(cells: [Cell], take syllables: List<Syllable>) -> Fit {
  require cells.size >= 1
  claim result.cells == cells and result.syllables == syllables
  claim is_cheapest(result)

  moves = plan(cells, syllables)
  var cuts: List<Int> = [0]
  for at in 0..cells.size {
    // The cuts follow the plan, which is what plan_is_least asks of them.
    invariant every done in 0..at {
      0 <= cuts[done] <= syllables.size and cuts[done + 1] == moves[done][cuts[done]].to
    }

    cuts.push(moves[at][cuts[at]].to)
  }

  proof plan_is_least(cells, syllables, moves, cuts, 0)
  prove every other: List<Int> {
    if is_layout(cells, syllables, other) {
      moves[0][0].cost <= cost_from(cells, syllables, other, 0)
    }
  } by {
    if is_layout(cells, syllables, other) { plan_is_least(cells, syllables, moves, other, 0) }
  }

  Fit(cells, syllables, cuts)
}

// Where a cell's run ends, and what it and all the later cells then cost. Their `roughness`
// only settles ties.
data Move { to: Int, cost: Int, roughness: Int }

// Works back from the last cell, which takes whatever is left. `result[at][from]` is the best move
// for cell `at`, if its run begins at syllable `from`.
fn plan(cells: [Cell], syllables: [Syllable]) -> List<List<Move>> {
  require cells.size >= 1
  claim is_plan(cells, syllables, result)

  var moves = List.filled(cells.size, List<Move>())
  last = cells.size - 1
  moves[last] = List.filled_by(syllables.size + 1, from => Move {
    to: syllables.size,
    cost: cell_cost(cells[last].beat, syllables[from..]),
    roughness: roughness(cells[last], syllables, from, syllables.size),
  })

  for at in reverse 0..last { moves[at] = best_moves(cells[at], syllables, moves[at + 1]) }

  moves
}

fn best_moves(cell: Cell, syllables: [Syllable], later: [Move]) -> List<Move> {
  require later.size == syllables.size + 1
  claim are_best_moves(cell, syllables, later, result)

  List.filled_by(syllables.size + 1, from => best_move(cell, syllables, from, later))
}

fn best_move(cell: Cell, syllables: [Syllable], from: Int, later: [Move]) -> Move {
  require 0 <= from <= syllables.size and later.size == syllables.size + 1
  claim is_best_move(cell, syllables, from, later, result)

  var best = move(cell, syllables, from, syllables.size, later)
  for to in from..syllables.size {
    // Most runs are so long that their extra syllables alone rule them out.
    least = (to - from - 1) * extra_cost + later[to].cost
    if least > best.cost or not may_end(cell, syllables, to) { continue }
    next = move(cell, syllables, from, to, later)
    if next.cost < best.cost or (next.cost == best.cost and is_neater(next, best, from)) {
      best = next
    }
  }

  best
}

// Of equal moves, the shortest that fills the cell wins, so flaws gather at a phrase's end.
fn is_neater(one: Move, other: Move, from: Int) -> Bool {
  (one.roughness, one.to == from, one.to) < (other.roughness, other.to == from, other.to)
}

fn move(cell: Cell, syllables: [Syllable], from: Int, to: Int, later: [Move]) -> Move {
  Move {
    to,
    cost: cell_cost(cell.beat, syllables[from..to])
      + pause_cost(cell, syllables, to)
      + later[to].cost,
    roughness: roughness(cell, syllables, from, to) + later[to].roughness,
  }
}

// It reads badly to leave a cell empty in the middle of a word, or to call a stressed syllable the
// extra one.
fn roughness(cell: Cell, syllables: [Syllable], from: Int, to: Int) -> Int {
  if from == to {
    return if to < syllables.size and syllables[to].position > 0 { 1 } else { 0 }
  }

  if to - from == 1 { return 0 }
  stressed = syllables[from..to].count(syllable => syllable.stress == :strong)
  if cell.beat == :weak { stressed } else { max(0, stressed - 1) }
}

spec fn is_best_move(
  cell: Cell,
  syllables: [Syllable],
  from: Int,
  later: [Move],
  best: Move,
) -> Bool {
  0 <= from <= best.to <= syllables.size <= Size.max_items()
    and later.size == syllables.size + 1
    and may_end(cell, syllables, best.to)
    and best.cost
      == cell_cost(cell.beat, syllables[from..best.to])
        + pause_cost(cell, syllables, best.to)
        + later[best.to].cost
    and every to in from..=syllables.size {
      not may_end(cell, syllables, to)
        or best.cost
          <= cell_cost(cell.beat, syllables[from..to])
            + pause_cost(cell, syllables, to)
            + later[to].cost
    }
}

spec fn are_best_moves(cell: Cell, syllables: [Syllable], later: [Move], moves: [Move]) -> Bool {
  moves.size == syllables.size + 1
    and every from, best in moves { is_best_move(cell, syllables, from, later, best) }
}

spec fn is_plan(cells: [Cell], syllables: [Syllable], moves: [List<Move>]) -> Bool {
  last = cells.size - 1
  moves.size == cells.size
    and last >= 0
    and syllables.size <= Size.max_items()
    and moves[last].size == syllables.size + 1
    and every from, best in moves[last] {
      best.to == syllables.size and best.cost == cell_cost(cells[last].beat, syllables[from..])
    }
    and every at in 0..last {
      are_best_moves(cells[at], syllables, moves[at + 1], moves[at])
    }
}

// No layout costs less than the plan says, and one that follows the plan costs just that.
proof fn plan_is_least(
  cells: [Cell],
  syllables: [Syllable],
  moves: [List<Move>],
  cuts: [Int],
  from: Int,
) {
  require is_plan(cells, syllables, moves) and is_layout(cells, syllables, cuts)
  require 0 <= from < cells.size
  decreases cells.size - from
  claim moves[from][cuts[from]].cost <= cost_from(cells, syllables, cuts, from)
  claim if every at in from..cells.size { cuts[at + 1] == moves[at][cuts[at]].to } {
    moves[from][cuts[from]].cost == cost_from(cells, syllables, cuts, from)
  }

  if from + 1 < cells.size { plan_is_least(cells, syllables, moves, cuts, from + 1) }
}
