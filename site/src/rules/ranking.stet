// Fits every wording of a line to its rhythm, and puts the closest first.
import ./draft { Wording }
import ./fit { Fit }
import ./lexicon { Lexicon, Word }
import ./rhythm { Rhythm }
import ./scan { is_scan, scan }
import ./search { best_fit, is_closest }

pub data Candidate { wording: Wording, fit: Fit }

// The wording's own words are laid over this rhythm, as she has corrected them, and at their best.
pub spec fn Candidate.is_fitted(self, rhythm: Rhythm, lexicon: Lexicon) -> Bool {
  @fit.cells == rhythm.cells
    and is_scan(@fit.syllables, @wording.words, @wording.seams, lexicon)
    and is_closest(@fit)
    and pauses_between_words(@fit)
}

// Whatever is said just before a pause is the end of a word, which isn't joined to a next.
spec fn pauses_between_words(fit: Fit) -> Bool {
  every at, cell in fit.cells {
    said = fit.cuts[at + 1]
    not cell.has_pause
      or said == 0
      or (fit.syllables[said - 1].ends_word
        and (said == fit.syllables.size or fit.syllables[said - 1].seam.mark is not some(:join)))
  }
}

// The cost comes first, and the stops that are run over settle its ties.
pub spec fn Candidate.is_as_close_as(self, other: Candidate) -> Bool {
  @fit.cost < other.fit.cost
    or (@fit.cost == other.fit.cost and @fit.run_over <= other.fit.run_over)
}

pub spec fn is_closest_first(ranked: [Candidate]) -> Bool {
  every later, candidate in ranked {
    every earlier in 0..later { ranked[earlier].is_as_close_as(candidate) }
  }
}

// Wordings that fit equally well stay in the order that they were typed.
pub fn rank(wordings: [Wording], rhythm: Rhythm, lexicon: Lexicon) -> List<Candidate> {
  claim is_permutation(result.map(candidate => candidate.wording), wordings)
  claim is_closest_first(result)
  claim every candidate in result { candidate.is_fitted(rhythm, lexicon) }

  // The wordings share most of their words, so each word is looked up once.
  var seen = Map<Text, Word>(), candidates = List<Candidate>()
  for wording in wordings {
    invariant every candidate in candidates { candidate.is_fitted(rhythm, lexicon) }

    fit = best_fit(rhythm.cells, scan(wording.words, wording.seams, lexicon, edit seen))
    prove pauses_between_words(fit)
    candidates.push(Candidate { wording, fit })
  }

  candidates.sort_by(candidate => (candidate.fit.cost, candidate.fit.run_over))
  candidates
}

// The candidates that are made from all of the held alternatives, still in their order.
pub fn sift(ranked: [Candidate], held: [Int]) -> List<Candidate> {
  ranked.filter(candidate => candidate.wording.has_all(held))
}

// Holding an alternative lets go of any that can't be in the same wording, such as its rivals.
pub fn with_held(ranked: [Candidate], held: [Int], id: Int) -> List<Int> {
  held.filter(other => ranked.any(candidate => candidate.wording.has_all([other, id]))) + [id]
}

// The cost of the best wording that would be left if this alternative were held too.
pub fn best_cost_with(ranked: [Candidate], held: [Int], id: Int) -> Int? {
  picks = with_held(ranked, held, id)
  ranked.first_where(candidate => candidate.wording.has_all(picks))?.fit.cost
}
