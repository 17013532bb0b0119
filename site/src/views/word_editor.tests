import test_tabs { BrowserTab, css, open_tab }
import ../pages {
  candidate, cells_in, confirmed_words, guessed, line, open_editor_on_fire, open_with_draft,
  stresses_in_editor, syllables_field, verdicts,
}

with test_tabs

test "a correction overrides the guess in every line, and outlasts a reload" {
  set_time_limit(2m)
  tab = open_editor_on_fire()
  expect verdicts(tab) == ["1 missing"]
  tab.click("Cut syllable 1 after letter 2")
  expect tab.value(syllables_field) == "fi-re"
  tab.click("Save")
  tab.reload()
  expect verdicts(tab) == ["Perfect fit"]
  expect cells_in(tab, line(1)) == "[cold][white][stream,]|[fi-][re][and][smoke]"
  tab.click("Next line")
  tab.type("Your English", "FIRE!")
  expect tab.texts(css("{line(2)} .syllable")) == ["fi-", "re"]
}

test "a guess stays marked until its own word is confirmed" {
  tab = open_editor_on_fire()
  expect guessed(tab) == "cold white stream, fire and smoke"
  tab.click("Confirm")
  expect guessed(tab) == "cold white stream, and smoke"
  expect tab.texts(css("{line(1)} .guesses")) == ["5 guesses"]
  expect tab.texts(css(".word .guess")).join(" ") == "cold white stream and smoke"
  tab.click("Keep “Cold white stream, fire and smoke”")
  expect guessed(tab) == "cold white stream, and smoke"
  tab.click("confirm all 5")
  expect guessed(tab) == "" and tab.is_visible("All confirmed")
  expect tab.count(css("{line(1)} .guess, {line(1)} .guesses")) == 0
  expect tab.texts(css("{line(2)} .guesses")) == ["5 guesses"]
}

test "confirming the rest leaves a correction alone, and it can be given up" {
  tab = open_editor_on_fire()
  tab.type(syllables_field, "fi er")
  tab.click("Syllable 1: Unstressed")
  tab.press_in(syllables_field, "enter")
  tab.click("confirm all 5")
  expect cells_in(tab, candidate(1)) == "[cold][white][stream,]|[fi- too weak][er][and][smoke]"
  tab.click("Correct “fire”")
  tab.click("Go back to the guess")
  expect guessed(tab) == "fire"
}

test "a correction that's abandoned changes nothing" {
  tab = open_editor_on_fire()
  tab.type(syllables_field, "f-i-r-e")
  if each(true, false) { tab.press("escape") } else { tab.click("Cancel") }
  expect guessed(tab) == "cold white stream, fire and smoke"
  tab.click("Correct “fire”")
  expect tab.value(syllables_field) == "fire"
}

test "a word can't be saved with no syllables" {
  tab = open_editor_on_fire()
  tab.type(syllables_field, "-")
  expect tab.is_disabled("Save") and tab.is_visible("A word needs at least one syllable.")
  tab.type(syllables_field, "fi-er")
  expect tab.attribute("Syllable 1: Stressed", "aria-pressed") == "true"
}

test "a click on a cell in the ranking opens its word, whose syllables can be joined" {
  tab = open_with_draft("Emerald stream, deep in the hills")
  tab.click(css("{candidate(1)} .cell", text: "em-"))
  tab.click("Join er and ald")
  tab.click("Save")
  expect cells_in(tab, candidate(1)) == "[em-][erald][stream,]|[deep][in][the][hills]"
}

test "typed syllables take their stresses by position, and joined ones keep their own" {
  tab = open_with_draft("diabolic")
  tab.click("Correct “diabolic”")
  expect tab.value(syllables_field) == "di-a-bo-lic"
  expect stresses_in_editor(tab) == ["Either way", "Unstressed", "Stressed", "Unstressed"]
  tab.type(syllables_field, "dia-bo-lic")
  expect stresses_in_editor(tab) == ["Either way", "Unstressed", "Stressed"]
  for button in ["Cancel", "Correct “diabolic”", "Join di and a"] { tab.click(button) }
  expect stresses_in_editor(tab) == ["Either way", "Stressed", "Unstressed"]
}

test "a click on an extra syllable opens its own word" {
  tab = open_with_draft("Cold white stream hidden in the hills")
  tab.click(css("{candidate(1)} .extra"))
  expect tab.is_visible("How is “the” said?")
}

test "a line's words are listed as they were typed, with their stresses" {
  tab = open_with_draft("[Away / Water] in the [water / sky]")
  expect tab.texts(css(".word")) == ["a·way", "wa·ter", "in", "the", "sky"]
  expect tab.texts(css(".word [data-stress=strong]")) == ["way", "wa", "sky"]
}

test "a guess is marked in words too, and no longer once it's confirmed" {
  tab = open_editor_on_fire()
  expect tab.has_text(css(".word-editor"), "This is the page's guess.")
  expect tab.attribute("Line 1, cell 4", "aria-description") == "Strong. fire (a guess)"
  tab.click("Confirm")
  expect tab.attribute("Line 1, cell 4", "aria-description") == "Strong. fire"
  expect tab.name_of(css("{candidate(1)} .cell", text: "fire")) == "Strong: fire"
  expect tab.name_of(css("{candidate(1)} .cell", text: "smoke")).ends_with(": smoke (a guess)")
  expect tab.attribute("Correct “fire”", "aria-description") == "Confirmed"
  expect tab.attribute("Correct “smoke”", "aria-description") == "A guess"
  expect confirmed_words(tab) == ["fire"] and tab.count(css(".word svg")) == 1
  tab.click("Correct “fire”")
  expect tab.has_text(css(".word-editor"), "This is how you've set it.")
}

test "a word that JavaScript's objects all have is guessed and corrected like any other" {
  tab = open_with_draft("constructor")
  expect tab.count(css(".word .guess")) == 1
  tab.click("Correct “constructor”")
  tab.type(syllables_field, "construc-tor")
  tab.click("Save")
  tab.reload()
  expect confirmed_words(tab) == ["construc·tor"]
}

test "“I'll” is shown with the syllables that she gave it" {
  tab = open_with_draft("I'll go")
  tab.click("Correct “i'll”")
  tab.type(syllables_field, "i-ill")
  tab.click("Save")
  expect tab.texts(css("{candidate(1)} .syllable")) == ["I-", "ill", "go"]
}
