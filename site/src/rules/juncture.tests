import ./lexicon { Lexicon }
import ./ranking { Candidate, rank }
import ./draft { read_draft }
import ./rhythm { Rhythm }
import ./tiles { verdict }

fn ranked(draft: Str, pattern: Str = "eee|eeee", lexicon: Lexicon = Lexicon()) -> List<Candidate> {
  rank(read_draft(draft).wordings, Rhythm(pattern), lexicon)
}

// The words of each phrase, and then the verdict.
fn phrased(candidate: Candidate) -> Text {
  var parts = List<Text>()
  for at, cell in candidate.fit.cells {
    parts.extend(candidate.fit.run(at).filter(it => it.ends_word).map(it => it.word))
    if cell.has_pause { parts.push("|") }
  }

  "{parts.join(" ")}: {verdict(candidate.fit).label()}"
}

fn judged(text: Str, pattern: Str = "eee|eeee", lexicon: Lexicon = Lexicon()) -> Text {
  phrased(ranked(text, pattern, lexicon)[0])
}

test "no pause falls on a join, whatever that costs" {
  expect judged("Once you reach the~open~sea") == "once you reach | the open sea: Perfect fit"
  expect judged("Once you reach~the~open sea")
    == "once you | reach the open sea: 1 extra, 1 missing"
  expect judged("I~wait~for~you~in~the~hills")
    == "| i wait for you in the hills: 3 extra, 3 missing"
  expect judged("far,~so", "e|e") == "far so |: 1 extra, 1 missing"
}

test "a pause is awkward after each word of the list, in capitals or not, and after no other" {
  for word in "a An THE my your our their its of and or &".words() {
    expect judged("{word} moon", "e|e").ends_with("| moon: 1 awkward pause")
  }

  for word in "his her in to for but nor it's ours then".words() {
    expect judged("{word} moon", "e|e").ends_with("| moon: Perfect fit")
  }
}

test "a stop excuses an awkward pause" {
  expect judged("All I dream of, you will be", "eeee|eee")
    == "all i dream of | you will be: Perfect fit"
  expect judged("All I dream of you will be", "eeee|eee")
    == "all i dream of | you will be: 1 awkward pause"
}

test "only a pause between two words is awkward" {
  expect judged("dream of", each("ee|", "ee|o")) == "dream of |: Perfect fit"
}

test "an awkward pause is avoided where that costs less, and each one counts" {
  expect judged("of dreams", "o|eo") == "| of dreams: Perfect fit"
  expect judged("the moon", "e|o|e") == "the | | moon: 2 awkward pauses"
}
