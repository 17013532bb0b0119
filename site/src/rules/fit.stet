// A fit lays a wording's syllables over a rhythm's cells. No fit can put a pause inside a word,
// or on a join, or pass a break by that it could have taken.
import ./juncture { Juncture, juncture_at }
import ./rhythm { Beat, Cell }
import ./scan { Syllable }
import ./sounds { Stress }

// A syllable too many or too few upsets a line more than a stress in the wrong place does.
pub const clash_cost = 1
pub const extra_cost = 2
pub const gap_cost = 2
pub const spare_cost = 2
pub const awkward_cost = 1

pub table suits(stress: Stress, beat: Beat) -> Bool {
  :strong | :weak   => false
  :weak   | :strong => false
  _       | _       => true
}

// Each cell holds a run of syllables. A run of one that suits it is free. Otherwise the cell has a
// gap, or it has a clash or extra syllables, or both.
pub fn cell_cost(beat: Beat, run: [Syllable]) -> Int {
  claim result >= 0
  claim (result == 0) == is_matched(beat, run)

  if run.is_empty() {
    return if beat.is_required() { gap_cost } else { 0 }
  }

  is_suited = run.any(syllable => suits(syllable.stress, beat))
  (run.size - 1) * extra_cost + if is_suited { 0 } else { clash_cost }
}

// What the brief asks of each cell in a perfect fit, said without the costs.
pub spec fn is_matched(beat: Beat, run: [Syllable]) -> Bool {
  match beat {
    :strong => run.size == 1 and run[0].stress != :weak
    :weak => run.size == 1 and run[0].stress != :strong
    :either => run.size == 1
    :optional => run.size <= 1
  }
}

// A layout is a list of cuts, and cell `at` holds the syllables in `cuts[at]..cuts[at + 1]`. So
// every syllable is in just one cell, in order. A cell's pause falls at place `cuts[at + 1]`.
pub spec fn is_layout(cells: [Cell], syllables: [Syllable], cuts: [Int]) -> Bool {
  syllables.size <= Size.max_items()
    and cuts.size == cells.size + 1
    and cuts[0] == 0
    and cuts[cells.size] == syllables.size
    and every at in 0..cells.size {
      0 <= cuts[at] <= cuts[at + 1] <= syllables.size
        and (not cells[at].has_pause or juncture_at(syllables, cuts[at + 1]) != :closed)
    }
}

pub fn may_end(cell: Cell, syllables: [Syllable], to: Int) -> Bool {
  not cell.has_pause or juncture_at(syllables, to) != :closed
}

// Whether a pause of the first `count` cells falls at this place.
pub fn is_paused(cells: [Cell], cuts: [Int], count: Int, place: Int) -> Bool {
  require 0 <= count <= cells.size < cuts.size
  claim result == any at in 0..count { cells[at].has_pause and cuts[at + 1] == place }

  for at in 0..count {
    if cells[at].has_pause and cuts[at + 1] == place { return true }
  }

  false
}

// A break is off a pause only when every pause between two cells has a break of its own.
pub spec fn follows_breaks(cells: [Cell], syllables: [Syllable], cuts: [Int]) -> Bool {
  require is_layout(cells, syllables, cuts)

  every place in 0..syllables.size {
    juncture_at(syllables, place) != :break or is_paused(cells, cuts, cells.size, place)
  }
    or every at in 0..cells.size - 1 {
      not cells[at].has_pause
        or (juncture_at(syllables, cuts[at + 1]) == :break
          and not is_paused(cells, cuts, at, cuts[at + 1]))
    }
}

// How many of the breaks, or of the stops, have no pause.
pub spec fn count_passed(cells: [Cell], syllables: [Syllable], cuts: [Int], kind: Juncture) -> Int {
  require is_layout(cells, syllables, cuts)

  range_list(0, syllables.size).count(
    place => juncture_at(syllables, place) == kind and not is_paused(cells, cuts, cells.size, place)
  )
}

pub fn pause_cost(cell: Cell, syllables: [Syllable], to: Int) -> Int {
  if cell.has_pause and juncture_at(syllables, to) == :awkward { awkward_cost } else { 0 }
}

// What a layout's cells and their pauses cost, from cell `at` to the end.
pub spec fn cost_from(cells: [Cell], syllables: [Syllable], cuts: [Int], at: Int) -> Int {
  require is_layout(cells, syllables, cuts) and 0 <= at <= cells.size
  decreases cells.size - at

  if at == cells.size { return 0 }
  cell_cost(cells[at].beat, syllables[cuts[at]..cuts[at + 1]])
    + pause_cost(cells[at], syllables, cuts[at + 1])
    + cost_from(cells, syllables, cuts, at + 1)
}

pub spec fn cost_of(cells: [Cell], syllables: [Syllable], cuts: [Int]) -> Int {
  require is_layout(cells, syllables, cuts)

  cost_from(cells, syllables, cuts, 0) + spare_cost * count_passed(cells, syllables, cuts, :break)
}

// `run_over` counts the stops that have no pause and no mark.
pub type Fit {
  pub readonly cells: List<Cell>,
  pub readonly syllables: List<Syllable>,
  pub readonly cuts: List<Int>,
  pub readonly cost: Int,
  pub readonly spare_breaks: Int,
  pub readonly run_over: Int,
}
  claim is_layout(@cells, @syllables, @cuts) and follows_breaks(@cells, @syllables, @cuts)
  claim @cost == cost_of(@cells, @syllables, @cuts)
  claim @spare_breaks == count_passed(@cells, @syllables, @cuts, :break)
  claim @run_over == count_passed(@cells, @syllables, @cuts, :stop)

pub fn Fit.new(
  take cells: List<Cell>,
  take syllables: List<Syllable>,
  take cuts: List<Int>,
) -> Fit {
  proved require is_layout(cells, syllables, cuts) and follows_breaks(cells, syllables, cuts)
  claim result.cells == cells and result.syllables == syllables and result.cuts == cuts

  var cost = 0
  for at in reverse 0..cells.size {
    cost += cell_cost(cells[at].beat, syllables[cuts[at]..cuts[at + 1]])
      + pause_cost(cells[at], syllables, cuts[at + 1])
  }

  var spare_breaks = 0, run_over = 0
  for place in 0..syllables.size {
    juncture = juncture_at(syllables, place)
    if juncture is not :break | :stop or is_paused(cells, cuts, cells.size, place) { continue }
    if juncture == :break { spare_breaks += 1 } else { run_over += 1 }
  }

  Fit { cells, syllables, cuts, cost: cost + spare_cost * spare_breaks, spare_breaks, run_over }
}

// The syllables that are in one cell.
pub fn Fit.run(self, at: Size) -> [Syllable] {
  require at < @cells.size

  @syllables[@cuts[at]..@cuts[at + 1]]
}

pub fn Fit.has_awkward_pause(self, at: Size) -> Bool {
  require at < @cells.size

  @cells[at].has_pause and juncture_at(@syllables, @cuts[at + 1]) == :awkward
}

pub fn Fit.has_spare_break(self, place: Int) -> Bool {
  juncture_at(@syllables, place) == :break and not is_paused(@cells, @cuts, @cells.size, place)
}

pub spec fn Fit.is_flawless(self) -> Bool {
  every place in 0..@syllables.size { not @has_spare_break(place) } and every at in 0..@cells.size {
    is_matched(@cells[at].beat, @run(at)) and not @has_awkward_pause(at)
  }
}

pub fn Fit.is_perfect(self) -> Bool {
  claim result == @is_flawless()

  prove @spare_breaks >= 0
    and (@spare_breaks == 0) == every place in 0..@syllables.size { not @has_spare_break(place) }
  proof costs_nothing_if_matched(self, 0)
  @cost == 0
}

proof fn costs_nothing_if_matched(fit: Fit, from: Int) {
  require 0 <= from <= fit.cells.size
  decreases fit.cells.size - from
  claim cost_from(fit.cells, fit.syllables, fit.cuts, from) >= 0
  claim (cost_from(fit.cells, fit.syllables, fit.cuts, from) == 0)
    == every at in from..fit.cells.size {
      is_matched(fit.cells[at].beat, fit.run(at)) and not fit.has_awkward_pause(at)
    }

  if from < fit.cells.size { costs_nothing_if_matched(fit, from + 1) }
}
