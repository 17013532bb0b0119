// Hyphenated words, and her corrections to their parts.
import test_tabs { BrowserTab, css, open_tab }
import ../pages {
  candidate, carry_to_laptop, cells_in, choose_from_poems, confirmed_words, dotted, her_words, line,
  open_new_poem, pattern_in, restore, stresses_in_editor, syllables_field, verdicts, wordings,
}
import ../rules/respelling { hyphenated }
import ../rules/sounds { from_notation }

with test_tabs

const emerald_line = "Emerald-green, deep in the hills"
const fire_line = "Fire-lit, the hills are still"

// Gives the word that's open in the editor these syllables and stresses.
fn save_as(tab: BrowserTab, notation: Str) {
  sounds = from_notation(notation)
  tab.type(syllables_field, hyphenated(sounds))
  for at, sound in sounds { tab.click("Syllable {at + 1}: {sound.stress.label}") }
  tab.click("Save")
}

// This and `confirm_alone` first type the word in place of the line's draft.
fn correct_alone(tab: BrowserTab, word: Str, notation: Str) {
  tab.type("Your English", word)
  tab.click("Correct “{word}”")
  save_as(tab, notation)
}

fn confirm_alone(tab: BrowserTab, word: Str) {
  tab.type("Your English", word)
  tab.click("Correct “{word}”")
  tab.click("Confirm")
}

fn judgment(tab: BrowserTab) -> Text { tab.texts(css("{line(1)} .judgment")).join("") }

fn open_emerald_green() -> BrowserTab {
  tab = open_tab("/")
  correct_alone(tab, "emerald", "EM-~erald")
  confirm_alone(tab, "green")
  tab.type("Your English", emerald_line)
  tab
}

// Her corrections are made in the example, and the line is in a poem of its own.
fn open_fire_lit() -> BrowserTab {
  tab = open_new_poem(fire_line)
  expect verdicts(tab) == ["1 missing"]
  choose_from_poems(tab, "Green Stream, by Hwang Jini")
  correct_alone(tab, "fire", "FI-er")
  confirm_alone(tab, "lit")
  choose_from_poems(tab, "Untitled")
  tab
}

fn expect_fire_lit(tab: BrowserTab) {
  expect judgment(tab) == "4 guesses Perfect fit" and dotted(tab) == "the hills are still"
  expect cells_in(tab, line(1)) == "[fi-][er-][lit,]|[the][hills][are][still]"
}

test "a word whose parts she has corrected is no guess, and has no row of its own" {
  set_time_limit(2m)
  tab = open_emerald_green()
  expect judgment(tab) == "4 guesses Perfect fit" and dotted(tab) == "deep in the hills"
  for row in [line(1), candidate(1)] {
    expect cells_in(tab, row) == "[em-][erald-][green,]|[deep][in][the][hills]"
  }

  expect confirmed_words(tab) == ["em·erald·green"]
  expect her_words(tab) == ["emerald", "green"]
  tab.click("confirm all 4")
  expect her_words(tab) == ["deep", "emerald", "green", "hills", "in", "the"]
}

test "a kept wording follows a change to a part, and its undoing" {
  set_time_limit(2m)
  tab = open_emerald_green()
  for button in ["Keep “{emerald_line}”", "Your words", "Correct “emerald”"] { tab.click(button) }
  save_as(tab, "EM-er-~ald")
  for expected in ["4 guesses 1 extra", "4 guesses Perfect fit"] {
    tab.click("Grid")
    expect judgment(tab) == expected
    tab.click("Translation")
    expect tab.texts(css(".judgment"))[0] == expected
    tab.click("Undo")
  }
}

test "the ranking follows a change to a part" {
  set_time_limit(2m)
  tab = open_new_poem("[Moon-lit / Fire-lit], the hills are still\nfire")
  expect wordings(tab)[0] == "Moon-lit, the hills are still"
  tab.click("Correct “fire”")
  save_as(tab, "FI-er")
  expect wordings(tab)[0] == fire_line and verdicts(tab)[..2] == ["Perfect fit", "1 missing"]
}

test "a part's correction holds in another poem, in capitals too, and the editor says so" {
  set_time_limit(2m)
  tab = open_fire_lit()
  expect_fire_lit(tab)
  tab.type("Your English", "FIRE-LIT, the hills are still")
  expect_fire_lit(tab)
  tab.click("Correct “fire-lit”")
  expect tab.value(syllables_field) == "fi-er-lit"
  expect stresses_in_editor(tab) == ["Stressed", "Unstressed", "Stressed"]
  expect tab.has_text(
    css(".word-editor"),
    "These syllables come from your corrections to its parts.",
  )
  expect tab.texts(css(".word-editor footer button")) == ["Cancel", "Save"]
}

test "“fire” doesn't reach “fires”, “fire's” or “firelight”" {
  set_time_limit(2m)
  tab = open_fire_lit()
  tab.type("Your English", "fires fire's firelight")
  expect tab.texts(css(".word .guess")) == ["fires", "fire's", "fire·light"]
  expect dotted(tab) == "fires fire's fire- light"
}

test "a word follows its parts through a reload and a backup, until they're forgotten" {
  set_time_limit(3m)
  home = open_fire_lit()
  home.reload()
  expect_fire_lit(home)
  away = carry_to_laptop(home, "Untitled")
  expect_fire_lit(away)
  for button in ["Your words", "Forget “fire”", "Forget “lit”", "Grid"] { away.click(button) }
  expect judgment(away) == "5 guesses 1 missing"
  expect dotted(away) == "fire- lit, the hills are still"
}

test "each of three parts has the stress that she gave it" {
  set_time_limit(2m)
  tab = open_new_poem("Forget-me-not")
  tab.click("Line 1, cell 1")
  for key in ["delete", "delete", "delete", "w", "s", "s", "w"] { tab.press(key) }
  expect pattern_in(tab, line(1)) == "wSSw" and judgment(tab) == "1 guess Perfect fit"
  confirm_alone(tab, "forget")
  correct_alone(tab, "me", "me")
  correct_alone(tab, "not", "NOT")
  tab.type("Your English", "Forget-me-not")
  expect judgment(tab) == "2 clashes" and dotted(tab) == ""
  expect cells_in(tab, line(1)) == "[for-][get-][me- too weak][not too strong]"
}

test "a word with a part that's still guessed is dotted, and is confirmed as it was shown" {
  set_time_limit(2m)
  tab = open_tab("/")
  correct_alone(tab, "fire", "FI-er")
  tab.type("Your English", "camp-fire")
  expect dotted(tab) == "camp- fi- er" and tab.texts(css("{line(1)} .guesses")) == ["1 guess"]
  if each(true, false) {
    tab.click("confirm it")
  } else {
    tab.click("Correct “camp-fire”")
    expect tab.has_text(css(".word-editor"), "corrections to its parts, and the rest is a guess.")
    tab.click("Confirm")
  }

  expect confirmed_words(tab) == ["camp·fi·er"] and dotted(tab) == ""
  expect her_words(tab) == ["camp-fire", "fire"]
}

test "a word that she saves whole stops following its parts, until she gives that up" {
  set_time_limit(2m)
  tab = open_emerald_green()
  tab.click("Correct “emerald-green”")
  expect tab.has_text(css(".word-editor"), "It will then no longer follow its parts.")
  for button in ["Save", "Your words", "Correct “green”"] { tab.click(button) }
  save_as(tab, "GRE-en")
  tab.click("Grid")
  expect confirmed_words(tab) == ["em·erald·green"]
  tab.click("Correct “emerald-green”")
  expect tab.has_text(css(".word-editor"), "This is how you've set it.")
  tab.click("Go back to the guess")
  expect confirmed_words(tab) == ["em·erald·gre·en"]
}

test "“confirm all” fixes a hyphenated word as a whole, until it's forgotten" {
  set_time_limit(2m)
  tab = open_tab("/")
  tab.click("confirm all 12")
  correct_alone(tab, "jade", "jade")
  correct_alone(tab, "green", "green")
  tab.type("Your English", "Jade-green stream deep in the hills")
  expect judgment(tab) == "Perfect fit"
  for button in ["Your words", "Forget “jade-green”", "Grid"] { tab.click(button) }
  expect judgment(tab) == "1 clash" and dotted(tab) == ""
  expect cells_in(tab, line(1)) == "[jade- too weak][green][stream]|[deep][in][the][hills]"
}

test "a backup's reading isn't called taken just because the parts agree with it" {
  set_time_limit(2m)
  tab = open_emerald_green()
  for button in ["Correct “emerald-green”", "Save"] { tab.click(button) }
  backup = tab.stored(:unsent, "notebook") else panic("it has been saved")
  tab.click("Correct “emerald-green”")
  save_as(tab, "emerald-GREEN")
  restore(tab, backup)
  other = open_tab("/")
  for button in ["Correct “emerald-green”", "Go back to the guess"] { other.click(button) }
  expect tab.texts(css(".differences .sounded-out")) == ["em·erald·green", "em·erald·green"]
  expect tab.texts(css(".differences tbody button")) == ["Take the backup's"]
}

test "the help explains hyphenated words" {
  tab = open_tab("/")
  tab.click("How it works")
  expect tab.has_text(css(".help"), "A hyphenated word follows your corrections to its parts")
}
