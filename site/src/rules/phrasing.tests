// Compares the ranking with a model that's written from the rules alone, and tries every layout.
import ./draft { read_draft }
import ./lexicon { Lexicon }
import ./ranking { rank }
import ./rhythm { Beat, Cell, Rhythm }
import ./tiles { verdict }

// A syllable is "S" if it's stressed, "w" if it isn't and "e" if it can go either way.
table Sample | stresses: Str | leans: Bool {
  the        | "w"           | true
  my         | "e"           | true
  you        | "e"           | false
  moon       | "S"           | false
  water      | "Sw"          | false
}

table After   | typed: Str | is_break: Bool | is_join: Bool | is_stop: Bool {
  space       | " "        | false          | false         | false
  caret       | " ^ "      | true           | false         | false
  both        | "~^"       | true           | false         | false
  tilde       | "~"        | false          | true          | false
  comma       | ", "       | false          | false         | true
  dash        | "—"        | false          | false         | true
  dash_caret  | "—^"       | true           | false         | true
  comma_tilde | ",~"       | false          | true          | true
}

type Words = List<(Sample, After)> where 1 <= it.size <= 5
type Cells = List<Cell> where 1 <= it.size <= 5

// What stands between two words, with the number of syllables before it.
data Gap { place: Int, word: Sample, after: After }

fn gaps_of(words: Words) -> List<Gap> {
  List.filled_by(words.size - 1, at => Gap {
    place: words[..at + 1].sum(it => it.0.stresses.size),
    word: words[at].0,
    after: words[at].1,
  })
}

fn all_layouts(cells: Int, syllables: Int) -> List<List<Int>> {
  var layouts: List<List<Int>> = [[0]]
  for _ in 1..cells {
    var longer = List<List<Int>>()
    for cuts in layouts {
      for next in cuts[cuts.size - 1]..=syllables { longer.push(cuts + [next]) }
    }

    layouts = longer
  }

  layouts.map(cuts => cuts + [syllables])
}

fn model_cell_cost(beat: Beat, run: Str) -> Int {
  if run.is_empty() {
    return if beat == :optional { 0 } else { 2 }
  }

  clashes = (beat == :strong and run == "w".repeat(run.size))
    or (beat == :weak and run == "S".repeat(run.size))
  2 * (run.size - 1) + Int(clashes)
}

data Outcome { cost: Int, run_over: Int, spare: Int, awkward: Int }

// Returns none if the rules forbid the layout.
fn outcome(cells: Cells, words: Words, cuts: [Int]) -> Outcome? {
  (stresses, gaps) = (words.map(it => it.0.stresses).join(""), gaps_of(words))
  var pauses = List<Int>(), cost = 0
  for at, cell in cells {
    cost += model_cell_cost(cell.beat, stresses[cuts[at]..cuts[at + 1]])
    if cell.has_pause and at < cells.size - 1 { pauses.push(cuts[at + 1]) }
  }

  var awkward = 0
  for place in pauses {
    if place == 0 or place == stresses.size { continue }
    gap = try gaps.first_where(gap => gap.place == place)
    if gap.after.is_join { return none }
    if gap.word.leans and not gap.after.is_stop and not gap.after.is_break { awkward += 1 }
  }

  passed = gaps.filter(gap => not pauses.has(gap.place)).map(gap => gap.after)
  spare = passed.count(after => after.is_break)
  if spare != max(0, gaps.count(gap => gap.after.is_break) - pauses.size) { return none }
  run_over = passed.count(after => after.is_stop and not after.is_break and not after.is_join)
  Outcome { cost: cost + 2 * spare + awkward, run_over, spare, awkward }
}

fn least(cells: Cells, words: Words) -> (Int, Int) {
  layouts = all_layouts(cells.size, words.sum(it => it.0.stresses.size))
  allowed = layouts.filter_map(cuts => outcome(cells, words, cuts))
  allowed.map(it => (it.cost, it.run_over)).min() else panic("some layout is always allowed")
}

fn typed(words: Words) -> Text { words.map(it => "{it.0.name}{it.1.typed}").join("").trim() }

fn expect_as_modeled(cells: Cells, words: Words) {
  rhythm = Rhythm.from_cells(cells) else panic("there are 1 to 5 cells")
  fit = rank(read_draft(typed(words)).wordings, rhythm, Lexicon())[0].fit
  shown = outcome(cells, words, fit.cuts) else panic("the rules forbid this layout")
  expect (shown.cost, shown.run_over) == least(cells, words)
  expect (fit.cost, fit.run_over) == (shown.cost, shown.run_over)
  match verdict(fit) {
    :perfect => expect shown.cost == 0
    :flawed(_, _, _, spare, awkward) => expect (spare, awkward) == (shown.spare, shown.awkward)
  }
}

test "the layout that's shown is allowed, and no allowed layout beats it" (
  lines: List<(Cells, Words)>,
) {
  for (cells, words) in lines[..min(lines.size, 10)] { expect_as_modeled(cells, words) }
}

// Optional cells let two pauses fall at one place, which generated lines seldom come to.
test "the layout is the best allowed, however a short line with optional cells is marked" {
  pattern = each("e|o|e", "o|o|o|o", "e|oo|o|e", "oe|eo|")
  for first in After.all {
    for second in After.all {
      for third in After.all {
        expect_as_modeled(Cells(Rhythm(pattern).cells), [
          (:the, first),
          (:water, second),
          (:my, third),
          (:moon, :caret),
        ])
      }
    }
  }
}

test "the wordings are ranked as the model has them" (cells: Cells, rows: List<Words>) {
  rhythm = Rhythm.from_cells(cells) else panic("there are 1 to 5 cells")
  few = rows[..min(rows.size, 6)]
  wordings = read_draft(few.map(words => typed(words)).join("\n")).wordings
  expected = wordings.map(wording => wording.text).sorted_by(text => {
    least(cells, few.first_where(words => typed(words) == text) else panic("it was typed"))
  })

  expect rank(wordings, rhythm, Lexicon()).map(it => it.wording.text) == expected
}
