// Everything that the page works out for one line.
import ./draft { Draft, Problem, Slot, Wording, read_draft }
import ./lexicon { Lexicon }
import ./ranking { Candidate, rank }
import ./rhythm { Rhythm }
import ./words { words_in }

// `kept` is fitted by itself, since it stays hers even after the draft no longer makes it.
pub data Sifting {
  problem: Problem?,
  choices: List<Slot>,
  ranked: List<Candidate>,
  kept: Candidate?,
}

pub fn sift_line(text: Str, kept: Text?, rhythm: Rhythm, lexicon: Lexicon) -> Sifting {
  var problem: Problem? = none
  draft = read_draft(text) catch found {
    problem = found
    Draft {}
  }

  Sifting {
    problem,
    choices: draft.choices,
    ranked: rank(draft.wordings, rhythm, lexicon),
    kept: kept.map(wording => fit_alone(wording, rhythm, lexicon)),
  }
}

fn fit_alone(text: Str, rhythm: Rhythm, lexicon: Lexicon) -> Candidate {
  rank([Wording { text, words: words_in(text), picks: [] }], rhythm, lexicon)[0]
}

// The wording that stands in the poem.
pub fn Sifting.standing(self) -> Candidate? {
  if @kept is some(kept) { kept } else { @ranked.first() }
}

// The kept wording, if it isn't in the ranking.
pub fn Sifting.kept_apart(self) -> Candidate? {
  kept = try @kept
  if @ranked.any(other => other.wording.text == kept.wording.text) { none } else { kept }
}
