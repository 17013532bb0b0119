// No claim says what a view draws, so this reads the screens back and compares them with the rules.
import random
import test_tabs { BrowserTab, css, open_tab }
import ./pages { candidate, choose_from_poems, line, pattern_in, syllables_field, wordings }
import ./rules/lexicon { Lexicon }
import ./rules/notebook { Line }
import ./rules/problems { Problem }
import ./rules/ranking { Candidate }
import ./rules/rhythm { Beat, Rhythm }
import ./rules/sifting { Sifting, sift_line }
import ./rules/sounds { from_notation }
import ./rules/tiles { tile_at, verdict }

with test_tabs

// They share their words, so that a correction in one line bears on the others.
const drafts: List<Text> = [
  "Cold white stream, [the fog / fire] and smoke\ncold-fire",
  "[Fire / Water] [flowers / falls] [away / ]",
  "water and [fire / flowers]\ncold cold smoke away\nfire-water",
  "Cold ^ white~stream, [^ / ] fire—and [^ / ] smoke",
]

// What the page should be holding, kept by hand. The rules are proved, so they may say what to
// show.
data Model { lines: List<Line>, selected: Int = 0, lexicon: Lexicon = Lexicon() }

fn Model.sifted(self, at: Int) -> Sifting { sift_line(@lines[at], @lexicon) }

// She has told the page how a word goes if she has corrected it, or each of its parts.
fn is_told(word: Str, lexicon: Lexicon) -> Bool {
  lexicon.corrections.has(word) or word.split_text("-").all(part => lexicon.corrections.has(part))
}

type Step = select | retype | paint | pause | keep | correct | confirm | forget | reload

fn take_step(tab: BrowserTab, edit model: Model, step: Step, pick: Int) {
  at = model.selected
  sifting = model.sifted(at)
  word = model.lexicon.look_up(sifting.words[pick % sifting.words.size])
  cell = pick % model.lines[at].rhythm.cells.size
  match step {
    :select => {
      model.selected = 1 - at
      tab.click("Work on line {model.selected + 1}")
    }
    :retype => {
      model.lines[at].draft = drafts[pick % drafts.size]
      tab.type("Your English", "")
      tab.paste("Your English", model.lines[at].draft)
    }
    :paint => {
      beat = Beat.all[pick / 100 % Beat.all.size]
      model.lines[at].rhythm.apply(:brush(beat), cell)
      tab.click(beat.label)
      tab.click("Line {at + 1}, cell {cell + 1}")
    }
    :pause => {
      model.lines[at].rhythm.apply(:pause, cell)
      tab.click("Pause")
      tab.click("Line {at + 1}, cell {cell + 1}")
    }
    :keep => {
      text = sifting.ranked[pick % min(sifting.ranked.size, 8)].wording.text
      model.lines[at].kept = if model.lines[at].kept == text { none } else { text }
      tab.click("Keep “{text}”")
    }
    :correct => {
      typed = "{word.spelling[..1]}-{word.spelling[1..].replace("-", "")}"
      model.lexicon.correct(word.spelling, from_notation(typed[..2] + typed[2..].upper_ascii()))
      tab.click("Correct “{word.spelling}”")
      tab.type(syllables_field, typed)
      tab.click("Syllable 1: Unstressed")
      tab.click("Syllable 2: Stressed")
      tab.click(css(".word-editor .primary"))
    }
    :confirm => if sifting.words.any(other => not is_told(other, model.lexicon)) {
      model.lexicon.confirm(sifting.words)
      tab.click(css(".aside .link"))
    }
    :forget => if model.lexicon.corrections.has(word.spelling) {
      model.lexicon.forget(word.spelling)
      tab.click("Correct “{word.spelling}”")
      tab.click("Go back to the guess")
    }
    :reload => tab.reload()
  }
}

fn expected_judgment(shown: Candidate, lexicon: Lexicon) -> Text {
  guesses = Set.of(shown.wording.words.filter(word => not is_told(word, lexicon))).size
  label = verdict(shown.fit).label()
  if guesses == 0 { label } else { "{guesses.with_noun("guess", "guesses")} {label}" }
}

fn expect_row(tab: BrowserTab, row: Str, shown: Candidate, given: Line, lexicon: Lexicon) {
  var cells = List<Text>(), dotted = List<Text>(), pauses = List<Text>()
  for at in 0..shown.fit.cells.size {
    tile = tile_at(shown.fit, at)
    var parts = List<Text>()
    for within, syllable in tile.syllables {
      seam = syllable.seam.stop + (syllable.seam.mark?.text else "")
      parts.push(syllable.text + if syllable.ends_word { seam } else { "-" })
      if not is_told(syllable.word, lexicon) { dotted.push(parts[parts.size - 1]) }
      if shown.fit.has_spare_break(shown.fit.cuts[at] + within + 1) { parts.push("spare break") }
    }

    if tile.complaint() is some(complaint) { parts.push(complaint) }
    cells.push(parts.join(" "))
    if shown.fit.cells[at].has_pause {
      pauses.push(if shown.fit.has_awkward_pause(at) { "awkward pause" } else { "" })
    }
  }

  expect pattern_in(tab, row) == given.rhythm.pattern()
  expect tab.texts(css("{row} .cell")) == cells
  expect tab.texts(css("{row} .pause")) == pauses
  expect tab.texts(css("{row} .guess")) == dotted
  expect tab.texts(css("{row} .judgment")) == [expected_judgment(shown, lexicon)]
}

fn expect_screens(tab: BrowserTab, model: Model) {
  (lines, lexicon) = (model.lines, model.lexicon)
  standing = List.filled_by(lines.size, at => model.sifted(at).standing() else panic("no wording"))
  for at, given in lines { expect_row(tab, line(at + 1), standing[at], given, lexicon) }

  sifting = model.sifted(model.selected)
  ranked = sifting.ranked
  expect wordings(tab) == ranked.map(shown => shown.wording.text)
  expect tab.texts(css(".candidates .judgment"))
    == ranked.map(shown => expected_judgment(shown, lexicon))
  expect_row(tab, candidate(ranked.size), ranked[ranked.size - 1], lines[model.selected], lexicon)
  if sifting.kept_apart() is some(kept) {
    expect_row(tab, ".kept-apart", kept, lines[model.selected], lexicon)
  }

  tab.click("Translation")
  expect tab.texts(css(".english")) == standing.map(shown => shown.wording.identity.english)
  expect tab.texts(css(".judgment")) == standing.map(shown => expected_judgment(shown, lexicon))
  tab.click("Copy the English")
  expect tab.copied() == standing.map(shown => shown.wording.identity.english).join("\n")
  tab.click("Grid")
}

// Each round takes every kind of step once, in an order of its own.
test "every screen shows what the rules make of her work, whatever she has done" {
  set_time_limit(12m)
  tab = open_tab("/")
  choose_from_poems(tab, "New poem…")
  tab.type("The original, if you have it", "청산리 / 벽계수야\n일도 / 창해")
  tab.click("Begin")
  var model = Model {
    lines: [Line { id: 1, rhythm: Rhythm("eee|eeee") }, Line { id: 2, rhythm: Rhythm("ee|ee") }],
  }

  for (at, draft) in [(1, drafts[3]), (0, drafts[0])] {
    model.lines[at].draft = draft
    tab.click("Work on line {at + 1}")
    tab.paste("Your English", draft)
  }

  var rng = random.new(5), steps = Step.all.map(step => step)
  for _ in 0..5 {
    rng.shuffle(edit steps)
    for step in steps {
      take_step(tab, edit model, step, rng.below(10_000))
      expect_screens(tab, model)
    }
  }
}

fn draft_with(problem: Problem) -> Text {
  match problem {
    :nested => "[cold / [white / clear]] stream"
    :unopened => "cold] stream"
    :loose_slash => "cold / white stream"
    :too_many => "[a/b/c/d/e/f/g] ".repeat(4)
    :too_long => "stream ".repeat(24)
  }
}

test "every screen says why a line has no wording, whatever is wrong with its draft" {
  problem = each(Problem.all)
  tab = open_tab("/")
  tab.click("Keep “Emerald stream among the hills,”")

  // The first line still has its kept wording, and the third is really untranslated.
  for at, typed in [draft_with(problem), draft_with(problem), "", draft_with(problem)] {
    tab.click("Work on line {at + 1}")
    tab.type("Your English", "")
    if typed.is_empty() { continue }
    tab.paste("Your English", typed)
    expect tab.texts(css(".workbench .problem")) == [problem.advice]
  }

  expect tab.texts(css(".line:has(.warning) .line-number")) == ["2", "4"]
  tab.click("Translation")
  expect tab.texts(css(".english"))[..4] == [
    "Emerald stream among the hills,",
    "Check the English",
    "Not translated yet",
    "Check the English",
  ]
  expect tab.texts(css(".verse .problem")) == [problem.advice, problem.advice]
  expect tab.is_visible("A copy or a download will leave lines 2, 4 blank.")
}
