// Everything that the page works out for one line.
import ./draft { Draft, Problem, Slot, Wording, read_draft }
import ./lexicon { Lexicon }
import ./notebook { Line }
import ./ranking { Candidate, rank }
import ./rhythm { Rhythm }
import ./words { words_in }

// `kept` is fitted by itself, since it stays hers even after the draft no longer makes it.
pub data Sifting {
  problem: Problem?,
  choices: List<Slot>,
  words: List<Text>,
  ranked: List<Candidate>,
  kept: Candidate?,
}

pub fn sift_line(line: Line, lexicon: Lexicon) -> Sifting {
  var problem: Problem? = none
  draft = read_draft(line.draft) catch found {
    problem = found
    Draft {}
  }

  fitted = line.kept.map(wording => fit_alone(wording, line.rhythm, lexicon))
  Sifting {
    problem,
    choices: draft.choices,
    words: words_of(line.draft, draft.wordings, fitted?.wording.words else []),
    ranked: rank(draft.wordings, line.rhythm, lexicon),
    kept: fitted,
  }
}

fn fit_alone(text: Str, rhythm: Rhythm, lexicon: Lexicon) -> Candidate {
  rank([Wording(text)], rhythm, lexicon)[0]
}

// The wording that stands in the poem.
pub fn Sifting.standing(self) -> Candidate? {
  if @kept is some(kept) { kept } else { @ranked.first() }
}

// The kept wording, if it isn't in the ranking.
pub fn Sifting.kept_apart(self) -> Candidate? {
  kept = try @kept
  if @ranked.any(other => other.wording.text == kept.wording.text) { none } else { kept }
}

// Each word of the line once, in the order that it was typed.
fn words_of(text: Str, wordings: [Wording], kept: [Text]) -> List<Text> {
  var found = Set.of(kept)
  for wording in wordings {
    for word in wording.words { found.add(word) }
  }

  typed = words_in(text)
  found.keys().sorted_by(word => typed.find(word) else typed.size)
}
