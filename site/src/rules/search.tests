import ./lexicon { Word }
import ./rhythm { Rhythm }
import ./scan { syllables_of }
import ./sounds

// The words are in the notation of sounds.stet, so these tests don't depend on any guess.
pub fn fit_of(pattern: Str, line: Str) -> Fit {
  syllables = line.words().list().flat_map(notation => {
    syllables_of(Word {
      spelling: notation,
      sounds: sounds.from_notation(notation),
      is_guess: false,
    })
  })

  best_fit(Rhythm(pattern).cells, syllables)
}

fn laid_out(pattern: Str, line: Str) -> (Text, Int) {
  fit = fit_of(pattern, line)
  runs = List.filled_by(fit.cells.size, at => fit.run(at).map(syllable => syllable.text).join("+"))
  (runs.map(run => if run.is_empty() { "_" } else { run }).join(" "), fit.cost)
}

test "a line that follows the rhythm is perfect" {
  expect laid_out("Sw|Sw", "WA-ter FALL-ing") == ("wa ter fall ing", 0)
  expect fit_of("Sw|Sw", "WA-ter FALL-ing").is_perfect()
}

test "an optional cell may be filled or not, and an either cell has to be" {
  expect laid_out("oSw", "the WA-ter") == ("the wa ter", 0)
  expect laid_out("oSw", "WA-ter") == ("_ wa ter", 0)
  expect laid_out("eSw", "WA-ter") == ("_ wa ter", 2)
}

test "a clash, an extra syllable and a gap each spoil a fit" {
  expect laid_out("SS", "WA-ter") == ("wa ter", 1)
  expect laid_out("Sw", "WA-ter FALLS") == ("wa ter+falls", 2)
  expect laid_out("SwS", "WA-ter") == ("wa ter _", 2)
  expect not fit_of(each("SS", "S", "SwS"), "WA-ter").is_perfect()
}

test "where there's a choice, the extra syllable isn't a stressed one" {
  expect laid_out("Sw", "~is NEV-er") == ("is+nev er", 2)
}

test "a word stays on one side of a pause, even where the stresses would fit across it" {
  expect laid_out("wSwS", "the WA-ter FALLS") == ("the wa ter falls", 0)
  expect laid_out("wS|wS", "the WA-ter FALLS") == ("the wa+ter _ falls", 4)
}

test "an empty optional cell doesn't let a word cross a pause" {
  expect not fit_of(each("So|w", "S|ow", "S|o|w"), "WA-ter").is_perfect()
}

test "a line with no syllables leaves every cell empty" {
  expect laid_out("So|w", "") == ("_ _ _", 4)
}
