import ./draft { read_draft }
import ./sounds

pub fn ranked(
  draft: Str,
  pattern: Str = "eee|eeee",
  lexicon: Lexicon = Lexicon(),
) -> List<Candidate> {
  rank(read_draft(draft).wordings, Rhythm(pattern), lexicon)
}

fn listed(candidates: [Candidate]) -> Text {
  candidates.map(candidate => "{candidate.wording.text} {candidate.fit.cost}").join(", ")
}

fn id_of(draft: Str, text: Str) -> Int {
  alternatives = read_draft(draft).choices.flat_map(slot => slot.alternatives)
  alternatives.first_where(alternative => alternative.text == text)?.id else panic("no such text")
}

test "the closest comes first, and ties stay as they were typed" {
  expect listed(ranked("the [sea / ocean / blue sea / river]", "wSw"))
    == "the ocean 0, the river 0, the blue sea 1, the sea 2"
}

test "a correction changes the ranking" {
  var lexicon = Lexicon()
  expect listed(ranked("[fire / red sun]", "Sw", lexicon: lexicon)) == "red sun 1, fire 2"
  lexicon.correct("fire", sounds.from_notation("FI-re"))
  expect listed(ranked("[fire / red sun]", "Sw", lexicon: lexicon)) == "fire 0, red sun 1"
}

test "holding an alternative sifts the ranking, and lets go of its rival" {
  draft = "[cold / silver] [stream / water]"
  candidates = ranked(draft, "SwS")
  (cold, silver, water) = (id_of(draft, "cold"), id_of(draft, "silver"), id_of(draft, "water"))
  expect listed(sift(candidates, [water])) == "cold water 2, silver water 2"
  expect with_held(candidates, [cold, water], silver) == [water, silver]
  expect best_cost_with(candidates, [], silver) == 0
  expect best_cost_with(candidates, [water], silver) == 2
}

type Sample = the | moon | water | away | memory | you

// This doesn't use the fit's own idea of where a word begins.
test "a pause only ever has whole words before it" (rhythm: Rhythm, words: List<Sample>) {
  spellings = words[..min(words.size, 12)].map(word => Text(word.name))
  beginnings = List.filled_by(spellings.size + 1, count => spellings[..count].join(""))
  for candidate in rank(read_draft(spellings.join(" ")).wordings, rhythm, Lexicon()) {
    var said = ""
    for at, cell in rhythm.cells {
      said.add(candidate.fit.run(at).map(syllable => syllable.text).join(""))
      if cell.has_pause { expect beginnings.has(said) }
    }

    expect said == spellings.join("")
  }
}

test "a pause doesn't part a word at an apostrophe and a hyphen" {
  expect listed(ranked("will-o'-the-wisp", "eeee")) == "will-o'-the-wisp 0"
  expect listed(ranked("will-o'-the-wisp", "ee|ee")) == "will-o'-the-wisp 8"
}

test "a wording that can be picked in two ways isn't held by half of each" {
  draft = read_draft("[so / ] [so / ] far")
  candidates = rank(draft.wordings, Rhythm("wwS"), Lexicon())
  ids = draft.choices.flat_map(slot => slot.alternatives).map(alternative => alternative.id)
  [first, no_first, second, no_second] = ids else panic("there are four alternatives")
  expect listed(sift(candidates, [first, second])) == "so so far 0"
  expect listed(sift(candidates, [no_first, no_second])) == "far 4"
  expect listed(sift(candidates, [no_first, second])) == "so far 2"
  expect with_held(candidates, [first], no_first) == [no_first]
}
