import ./lexicon { Lexicon }
import ./ranking { Candidate, ranked }
import ./sounds { from_notation }
import ./tiles { verdict }

// The words of each phrase, and then the verdict.
fn phrased(candidate: Candidate) -> Text {
  var parts = List<Text>()
  for at, cell in candidate.fit.cells {
    parts.extend(candidate.fit.run(at).filter(it => it.ends_word).map(it => it.word))
    if cell.has_pause { parts.push("|") }
  }

  "{parts.join(" ")}: {verdict(candidate.fit).label()}"
}

fn judged(text: Str, pattern: Str = "eee|eeee", lexicon: Lexicon = Lexicon()) -> Text {
  phrased(ranked(text, pattern, lexicon)[0])
}

test "no pause falls on a join, whatever that costs" {
  expect judged("Once you reach the~open~sea") == "once you reach | the open sea: Perfect fit"
  expect judged("Once you reach~the~open sea")
    == "once you | reach the open sea: 1 extra, 1 missing"
  expect judged("I~wait~for~you~in~the~hills")
    == "| i wait for you in the hills: 3 extra, 3 missing"
  expect judged("far,~so", "e|e") == "far so |: 1 extra, 1 missing"
}

test "a pause is awkward after each word of the list, in capitals or not, and after no other" {
  for word in "a An THE my your our their its of and or &".words() {
    expect judged("{word} moon", "e|e").ends_with("| moon: 1 awkward pause")
  }

  for word in "his her in to for but nor it's ours then".words() {
    expect judged("{word} moon", "e|e").ends_with("| moon: Perfect fit")
  }
}

test "a stop excuses an awkward pause" {
  expect judged("All I dream of, you will be", "eeee|eee")
    == "all i dream of | you will be: Perfect fit"
  expect judged("All I dream of you will be", "eeee|eee")
    == "all i dream of | you will be: 1 awkward pause"
}

test "only a pause between two words is awkward" {
  expect judged("dream of", each("ee|", "ee|o")) == "dream of |: Perfect fit"
}

test "an awkward pause is avoided where that costs less, and each one counts" {
  expect judged("of dreams", "o|eo") == "| of dreams: Perfect fit"
  expect judged("the moon", "e|o|e") == "the | | moon: 2 awkward pauses"
}

test "every break falls on a pause, and those that are left over are spare" {
  expect ranked("Deep in the [^ / ] mountains [^ / ] I wait").map(it => phrased(it)) == [
    "deep in the | mountains i wait: Perfect fit",
    "deep in the | mountains i wait: 1 awkward pause",
    "deep in the | mountains i wait: 1 spare break",
    "deep in the mountains | i wait: 2 extra, 2 missing",
  ]
}

test "the page chooses which pauses take the breaks, and which breaks are left over" {
  expect judged("Tread softly on fallen blooms ^ as you go away", "eee|eeee|eeeee")
    == "tread softly | on fallen blooms | as you go away: Perfect fit"
  expect judged("Tread ^ softly ^ on fallen blooms ^ as you go away", "eee|eeee|eeeee")
    == "tread softly | on fallen blooms | as you go away: 1 spare break"
}

test "two pauses can't share one break while another is left over" {
  expect judged("go ^ far ^ so", "e|o|ee") == "go | far | so: 1 missing"
  expect judged("go ^ far so", "e|o|ee") == "go | | far so: Perfect fit"
}

test "a pause after the last cell takes no break" {
  expect judged("go ^ far", "ee|") == "go far |: 1 spare break"
}

test "a verdict lists spare breaks and awkward pauses after extra syllables" {
  expect judged("go ^ far ^ so far", "eee") == "go far so far: 1 extra, 2 spare breaks"
  expect judged("the moon~so ^ far", "e|e|e") == "the | moon so | far: 1 extra, 1 awkward pause"
}

test "of layouts that cost the same, one that pauses at a stop wins" {
  expect judged("Go now, sweet young love", "eeo|oee") == "go now | sweet young love: Perfect fit"
  expect judged("Go home now, sweet love", "eeo|oee") == "go home now | sweet love: Perfect fit"
  expect judged("Go, home now sweet love", "eeo|oee").ends_with(": Perfect fit")
}

test "wordings that cost the same are ordered by the stops that they run over, and then as typed" {
  rows: List<Text> = [
    "Deep in the mountains I wait",
    "Cold, green stream runs to the sea",
    "In the hills, I wait for you",
  ]
  expect ranked(rows.join("\n")).map(it => it.wording.text) == rows.reversed()

  // A stop that has a mark isn't run over.
  expect ranked("Cold[, / ,~ / ] green stream runs to the sea").map(it => it.wording.text[..6])
    == ["Cold,~", "Cold g", "Cold, "]
}

test "a break holds when a correction changes the syllables before it" {
  var lexicon = Lexicon()
  text = "Emerald ^ stream deep in the hills"
  expect judged(text, "SeS|SwwS") == "emerald | stream deep in the hills: 1 extra"
  lexicon.correct("emerald", from_notation("EM-~erald"))
  expect judged(text, "SeS|SwwS", lexicon)
    == "emerald | stream deep in the hills: 1 extra, 1 missing"
  expect judged(text.replace("^ ", ""), "SeS|SwwS", lexicon)
    == "emerald stream | deep in the hills: Perfect fit"
}
