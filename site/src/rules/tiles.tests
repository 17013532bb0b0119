import ./fit { awkward_cost, clash_cost, extra_cost, gap_cost, spare_cost }
import ./search { best_fit, fit_of }
import ./lexicon { Word }
import ./rhythm { Rhythm }
import ./scan { syllables_of }
import ./words { Seam }

test "a verdict counts each kind of flaw" {
  expect verdict(fit_of("Sw|oS", "WA-ter FALLS")).label() == "Perfect fit"
  expect verdict(fit_of("SSS", "a WA-ter")).label() == "2 clashes"
  expect verdict(fit_of("S|SS", "the")).label() == "1 clash, 2 missing"
  expect verdict(fit_of("w", "the WA-ter")).label() == "2 extra"
  expect Verdict.flawed(0, 1, 0, 2, 1).label() == "1 extra, 2 spare breaks, 1 awkward pause"
}

test "the syllable that suits a cell is seated, and the others are extra" {
  tile = tile_at(fit_of("S", each("a-WAY", "~is HERE")), 0)
  expect tile.seated == 1 and tile.extras() == 1 and tile.complaint() is none
}

test "a clash says which way it's wrong" {
  fit = fit_of("wS", "WA-ter")
  expect tile_at(fit, 0).complaint() == "too strong"
  expect tile_at(fit, 1).complaint() == "too weak"
}

test "the flaws that are shown add up to the cost that's ranked" (
  rhythm: Rhythm,
  words: List<(Word, Seam)>,
) {
  syllables = words.flat_map(((word, seam)) => syllables_of(word, seam))
  fit = best_fit(rhythm.cells, syllables[..min(syllables.size, 40)])
  shown = match verdict(fit) {
    :perfect => 0
    :flawed(clashes, extras, gaps, spare, awkward) => clashes * clash_cost
      + extras * extra_cost
      + gaps * gap_cost
      + spare * spare_cost
      + awkward * awkward_cost
  }

  expect shown == fit.cost
}
