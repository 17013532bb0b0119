// The rules count the breaks and stops that no pause falls on, and the search counts those that its
// pauses take. This proves that the two agree, and none of it is built.
import ./fit { count_passed, follows_breaks, is_layout, is_paused }
import ./juncture { Juncture, juncture_at }
import ./rhythm { Cell }
import ./scan { Syllable }

// Whether the pause of cell `at` is the first to fall on some break, or on some stop.
pub spec fn takes(
  cells: [Cell],
  syllables: [Syllable],
  cuts: [Int],
  at: Int,
  kind: Juncture,
) -> Bool {
  require is_layout(cells, syllables, cuts) and 0 <= at < cells.size

  cells[at].has_pause
    and juncture_at(syllables, cuts[at + 1]) == kind
    and not is_paused(cells, cuts, at, cuts[at + 1])
}

pub spec fn taken_from(
  cells: [Cell],
  syllables: [Syllable],
  cuts: [Int],
  at: Int,
  kind: Juncture,
) -> Int {
  require is_layout(cells, syllables, cuts) and 0 <= at <= cells.size
  decreases cells.size - at

  if at == cells.size { return 0 }
  Int(takes(cells, syllables, cuts, at, kind)) + taken_from(cells, syllables, cuts, at + 1, kind)
}

// How many there are to take, at this place or later.
pub spec fn count_ahead(syllables: [Syllable], place: Int, kind: Juncture) -> Int {
  require place >= 0 and syllables.size <= Size.max_items()
  decreases syllables.size - place
  claim result >= 0

  if place >= syllables.size { return 0 }
  Int(juncture_at(syllables, place) == kind) + count_ahead(syllables, place + 1, kind)
}

// The pauses between two cells, from cell `at` on.
pub spec fn pauses_from(cells: [Cell], at: Int) -> Int {
  require at >= 0
  decreases cells.size - at
  claim result >= 0

  if at >= cells.size - 1 { return 0 }
  Int(cells[at].has_pause) + pauses_from(cells, at + 1)
}

// Whatever isn't taken is passed, and to follow the breaks is to take as many as any layout could.
pub proof fn counts_agree(cells: [Cell], syllables: [Syllable], cuts: [Int]) {
  require is_layout(cells, syllables, cuts)
  claim count_passed(cells, syllables, cuts, :break) + taken_from(cells, syllables, cuts, 0, :break)
    == count_ahead(syllables, 0, :break)
  claim count_passed(cells, syllables, cuts, :stop) + taken_from(cells, syllables, cuts, 0, :stop)
    == count_ahead(syllables, 0, :stop)
  claim taken_from(cells, syllables, cuts, 0, :break)
    <= min(pauses_from(cells, 0), count_ahead(syllables, 0, :break))
  claim follows_breaks(cells, syllables, cuts)
    == (taken_from(cells, syllables, cuts, 0, :break)
      == min(pauses_from(cells, 0), count_ahead(syllables, 0, :break)))

  // For the breaks and the stops alike: all are left at first, each one that's taken leaves one
  // fewer, and those that are left at the end are passed.
  passed_or_taken(cells, syllables, cuts, 0, :break)
  passed_or_taken(cells, syllables, cuts, 0, :stop)
  all_are_left(cells, syllables, cuts, 0, :break)
  all_are_left(cells, syllables, cuts, 0, :stop)
  rest_are_passed(cells, syllables, cuts, 0, :break)
  rest_are_passed(cells, syllables, cuts, 0, :stop)
  one_to_a_pause(cells, syllables, cuts, 0)
}

// How many are left for cell `at` and the later ones to take, from this place on.
spec fn left(
  cells: [Cell],
  syllables: [Syllable],
  cuts: [Int],
  at: Int,
  place: Int,
  kind: Juncture,
) -> Int {
  require is_layout(cells, syllables, cuts) and 0 <= at <= cells.size and place >= 0
  decreases syllables.size - place
  claim result >= 0

  if place >= syllables.size { return 0 }
  Int(juncture_at(syllables, place) == kind and not is_paused(cells, cuts, at, place))
    + left(cells, syllables, cuts, at, place + 1, kind)
}

proof fn all_are_left(
  cells: [Cell],
  syllables: [Syllable],
  cuts: [Int],
  place: Int,
  kind: Juncture,
) {
  require is_layout(cells, syllables, cuts) and place >= 0
  decreases syllables.size - place
  claim left(cells, syllables, cuts, 0, place, kind) == count_ahead(syllables, place, kind)

  if place < syllables.size { all_are_left(cells, syllables, cuts, place + 1, kind) }
}

proof fn rest_are_passed(
  cells: [Cell],
  syllables: [Syllable],
  cuts: [Int],
  place: Int,
  kind: Juncture,
) {
  require is_layout(cells, syllables, cuts) and 0 <= place <= syllables.size
  decreases syllables.size - place
  claim left(cells, syllables, cuts, cells.size, place, kind)
    == range_list(place, syllables.size).count(
      other => juncture_at(syllables, other) == kind
        and not is_paused(cells, cuts, cells.size, other)
    )

  if place < syllables.size { rest_are_passed(cells, syllables, cuts, place + 1, kind) }
}

proof fn passed_or_taken(
  cells: [Cell],
  syllables: [Syllable],
  cuts: [Int],
  at: Int,
  kind: Juncture,
) {
  require is_layout(cells, syllables, cuts) and 0 <= at <= cells.size and kind != :open
  decreases cells.size - at
  claim left(cells, syllables, cuts, at, 0, kind)
    == left(cells, syllables, cuts, cells.size, 0, kind)
      + taken_from(cells, syllables, cuts, at, kind)

  if at < cells.size {
    one_fewer(cells, syllables, cuts, at, 0, kind)
    passed_or_taken(cells, syllables, cuts, at + 1, kind)
  }
}

proof fn one_fewer(
  cells: [Cell],
  syllables: [Syllable],
  cuts: [Int],
  at: Int,
  place: Int,
  kind: Juncture,
) {
  require is_layout(cells, syllables, cuts)
    and 0 <= at < cells.size
    and place >= 0
    and kind != :open
  decreases syllables.size - place
  claim left(cells, syllables, cuts, at, place, kind)
    == left(cells, syllables, cuts, at + 1, place, kind)
      + Int(takes(cells, syllables, cuts, at, kind) and cuts[at + 1] >= place)

  if place < syllables.size { one_fewer(cells, syllables, cuts, at, place + 1, kind) }
}

proof fn one_to_a_pause(cells: [Cell], syllables: [Syllable], cuts: [Int], from: Int) {
  require is_layout(cells, syllables, cuts) and 0 <= from <= cells.size
  decreases cells.size - from
  claim taken_from(cells, syllables, cuts, from, :break) <= pauses_from(cells, from)
  claim (taken_from(cells, syllables, cuts, from, :break) == pauses_from(cells, from))
    == every at in from..cells.size - 1 {
      not cells[at].has_pause or takes(cells, syllables, cuts, at, :break)
    }

  if from < cells.size { one_to_a_pause(cells, syllables, cuts, from + 1) }
}
