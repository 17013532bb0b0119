// What's drawn in each cell of a fit, and what's said of the fit as a whole.
import ./fit { Fit, cell_cost, cost_from, is_matched, suits }
import ./rhythm { Beat }
import ./scan { Syllable }

// One of a cell's syllables is seated there, and any others are extra. `spare_after` says for
// each of them whether a spare break follows it.
pub data Tile {
  beat: Beat,
  syllables: List<Syllable>,
  seated: Size,
  spare_after: List<Bool>,
  has_awkward_pause: Bool,
}

pub fn tile_at(fit: Fit, at: Size) -> Tile {
  require at < fit.cells.size
  claim result.syllables == fit.run(at) and result.beat == fit.cells[at].beat

  // A spare break and an awkward pause are given to the cell that they follow.
  claim result.has_awkward_pause == fit.has_awkward_pause(at)
  claim result.spare_after.size == result.syllables.size
  claim every within, is_spare in result.spare_after {
    is_spare == fit.has_spare_break(fit.cuts[at] + within + 1)
  }

  // A cell shows no other flaw just when it's matched.
  claim is_matched(result.beat, result.syllables)
    == not (result.has_clash() or result.has_gap() or result.extras() > 0)

  // Those flaws are what the cell costs in the ranking.
  claim cell_cost(result.beat, result.syllables)
    == (if result.has_clash() { 1 } else { 0 })
      + 2 * result.extras()
      + (if result.has_gap() { 2 } else { 0 })

  (beat, run) = (fit.cells[at].beat, fit.run(at))
  first_suited = run.find_where(syllable => suits(syllable.stress, beat))
  first_stressed = run.find_where(syllable => syllable.stress == :strong and beat != :weak)
  seated = first_stressed else first_suited else 0
  spare_after = List.filled_by(run.size, within => fit.has_spare_break(fit.cuts[at] + within + 1))
  Tile { beat, syllables: run, seated, spare_after, has_awkward_pause: fit.has_awkward_pause(at) }
}

pub fn Tile.has_clash(self) -> Bool {
  @syllables.get(@seated) is some(syllable) and not suits(syllable.stress, @beat)
}

pub fn Tile.has_gap(self) -> Bool { @syllables.is_empty() and @beat.is_required() }

pub fn Tile.has_spare_break(self) -> Bool { @spare_after.has(true) }

pub fn Tile.extras(self) -> Int { max(0, @syllables.size - 1) }

// Says what's wrong with the seated syllable, if anything is.
pub fn Tile.complaint(self) -> Str? {
  claim (result is not none) == (@has_gap() or @has_clash())

  if @has_gap() { return "missing" }
  if not @has_clash() { return none }
  if @beat == :strong { "too weak" } else { "too strong" }
}

pub type Verdict = perfect | flawed(clashes: Int, extras: Int, gaps: Int, spare: Int, awkward: Int)

pub fn verdict(fit: Fit) -> Verdict {
  claim (result is :perfect) == fit.is_flawless()

  // A clash or an awkward pause counts 1 in the ranking, and each other flaw counts 2.
  claim if result is :flawed(clashes, extras, gaps, spare, awkward) {
    fit.cost == clashes + 2 * extras + 2 * gaps + 2 * spare + awkward and spare == fit.spare_breaks
  }

  if fit.is_perfect() { return :perfect }
  tiles = List.filled_by(fit.cells.size, at => tile_at(fit, at))
  prove every at in 0..=tiles.size {
    cost_from(fit.cells, fit.syllables, fit.cuts, at)
      == tiles[at..].count(tile => tile.has_clash())
        + 2 * tiles[at..].sum(tile => tile.extras())
        + 2 * tiles[at..].count(tile => tile.has_gap())
        + tiles[at..].count(tile => tile.has_awkward_pause)
  }

  :flawed(
    tiles.count(tile => tile.has_clash()),
    tiles.sum(tile => tile.extras()),
    tiles.count(tile => tile.has_gap()),
    fit.spare_breaks,
    tiles.count(tile => tile.has_awkward_pause),
  )
}

pub fn Verdict.label(self) -> Text {
  claim (result == "Perfect fit") == (self is :perfect)

  :flawed(clashes, extras, gaps, spare, awkward) = self else return "Perfect fit"
  var flaws = List<Text>()
  if clashes > 0 { flaws.push(clashes.with_noun("clash", "clashes")) }
  if extras > 0 { flaws.push("{extras} extra") }
  if gaps > 0 { flaws.push("{gaps} missing") }
  if spare > 0 { flaws.push(spare.with_noun("spare break", "spare breaks")) }
  if awkward > 0 {
    flaws.push(awkward.with_noun("awkward pause", "awkward pauses"))
  }

  flaws.join(", ")
}

// How many different words of a fit are only guessed.
pub fn count_guesses(fit: Fit) -> Int {
  claim (result > 0) == any syllable in fit.syllables { syllable.is_guess }

  Set.of(fit.syllables.filter(syllable => syllable.is_guess).map(syllable => syllable.word)).size
}
