// Everything that the page works out for one line.
import ./brackets { Slot, read_rows }
import ./draft { Draft, Wording, is_spelled_out, read_draft }
import ./lexicon { Lexicon }
import ./notebook { Line }
import ./problems { Problem }
import ./ranking { Candidate, is_closest_first, rank }
import ./rhythm { Rhythm }
import ./words { words_in }

// `kept` is fitted by itself, since it stays hers even after the draft no longer makes it.
pub type Sifting {
  pub readonly problem: Problem?,
  pub readonly choices: List<Slot>,
  pub readonly words: List<Text>,
  pub readonly ranked: List<Candidate>,
  pub readonly kept: Candidate?,
}
  claim is_closest_first(@ranked)

pub fn sift_line(line: Line, lexicon: Lexicon) -> Sifting {
  // Whatever can be shown is fitted to this line's rhythm, with her corrections.
  claim every candidate in result.ranked { candidate.is_fitted(line.rhythm, lexicon) }
  claim if result.kept is some(kept) { kept.is_fitted(line.rhythm, lexicon) }
  claim if result.standing() is some(standing) { standing.is_fitted(line.rhythm, lexicon) }

  // What she has kept is never swapped for another wording.
  claim result.kept?.wording.text == line.kept
  claim if line.kept is some(text) { result.standing()?.wording.text == text }

  // Every combination is ranked, or else none is and she's told why.
  claim if read_draft(line.draft) succeeds {
    result.problem is none
      and read_rows(line.draft) returns rows
      and is_spelled_out(rows, result.ranked.map(candidate => candidate.wording))
  }

  claim if read_draft(line.draft) fails found {
    result.problem == found and result.ranked.is_empty()
  }

  // She can correct any word that's fitted, and "confirm all" reaches no others.
  claim every word: Text {
    result.words.has(word)
      == ((result.kept is some(kept) and kept.wording.words.has(word))
        or any candidate in result.ranked { candidate.wording.words.has(word) })
  }

  var problem: Problem? = none
  draft = read_draft(line.draft) catch found {
    problem = found
    Draft {}
  }

  fitted = line.kept.map(wording => fit_alone(wording, line.rhythm, lexicon))
  Sifting {
    problem,
    choices: draft.choices,
    words: words_of(line.draft, draft.wordings, fitted?.wording.words else []),
    ranked: rank(draft.wordings, line.rhythm, lexicon),
    kept: fitted,
  }
}

fn fit_alone(text: Str, rhythm: Rhythm, lexicon: Lexicon) -> Candidate {
  claim result.wording.text == text and result.is_fitted(rhythm, lexicon)

  rank([Wording(text)], rhythm, lexicon)[0]
}

// The wording that stands in the poem.
pub fn Sifting.standing(self) -> Candidate? {
  claim (result is none) == (@kept is none and @ranked.is_empty())
  claim if @kept is not none { result == @kept }
  claim if @kept is none and result is some(closest) {
    @ranked.has(closest) and every other in @ranked { closest.is_as_close_as(other) }
  }

  if @kept is some(kept) { kept } else { @ranked.first() }
}

// The kept wording, if it isn't in the ranking.
pub fn Sifting.kept_apart(self) -> Candidate? {
  claim result is none or result == @kept

  // It's always shown once, so that she can let go of it.
  claim if @kept is some(kept) {
    (result is none) == any other in @ranked { other.wording.identity == kept.wording.identity }
  }

  kept = try @kept
  if @ranked.any(other => other.wording.identity == kept.wording.identity) { none } else { kept }
}

// Each word of the line once, in the order that it was typed.
fn words_of(text: Str, wordings: [Wording], kept: [Text]) -> List<Text> {
  claim every word: Text {
    result.has(word) == (kept.has(word) or any wording in wordings { wording.words.has(word) })
  }

  var found = Set.of(kept)
  for at, wording in wordings {
    invariant every word: Text {
      found.has(word) == (kept.has(word) or any done in wordings[..at] { done.words.has(word) })
    }

    for word in wording.words { found.add(word) }
  }

  typed = words_in(text)
  found.keys().sorted_by(word => typed.find(word) else typed.size)
}
