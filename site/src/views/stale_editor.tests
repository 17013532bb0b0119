// What the word editor does when another tab changes her words while it's open.
import json
import test_tabs { BrowserTab, css, open_tab }
import ../pages {
  confirmed_words, correct, her_words, open_new_poem, restore, save_elsewhere, saved,
  syllables_field,
}
import ../rules/lexicon { Lexicon }
import ../rules/notebook { Notebook }
import ../rules/sounds { from_notation }

with test_tabs

fn is_refused(tab: BrowserTab) -> Bool {
  tab.texts(css(".word-editor [role=alert]")).any(text => text.starts_with("Another tab"))
}

test "a guess isn't called hers, or saved over another tab's correction" {
  set_time_limit(2m)
  first = open_new_poem("sapphire moon")
  first.click("Correct “sapphire”")
  second = open_tab("/")
  correct(second, "sapphire", "sap-phi-er")
  expect first.value(syllables_field) == "sap-phire"
  expect not first.has_text(css(".word-editor"), "This is how you've set it.")
  first.click("Confirm")
  expect is_refused(first)
  first.type(syllables_field, "sapph-ire")
  first.click("Save")
  expect is_refused(first)
  first.click("Cancel")
  expect confirmed_words(first) == ["sap·phi·er"] and confirmed_words(second) == ["sap·phi·er"]

  first.click("Correct “sapphire”")
  expect first.value(syllables_field) == "sap-phi-er" and not is_refused(first)
  expect first.has_text(css(".word-editor"), "This is how you've set it.")
  first.type(syllables_field, "saf-fi-er")
  first.click("Save")
  expect confirmed_words(second) == ["saf·fi·er"]
}

test "another tab's correction to another word doesn't get in the way" {
  set_time_limit(2m)
  first = open_new_poem("sapphire moon")
  first.click("Correct “sapphire”")
  correct(open_tab("/"), "moon", "moo-n")
  first.click("Confirm")
  expect her_words(first) == ["moon", "sapphire"]
}

const compound = "old-fire-lit"

// Opens a line that has the compound, with these words corrected.
fn open_with_hers(words: Str) -> BrowserTab {
  tab = open_tab("/")
  tab.type("Your English", compound)
  var notebook = saved(tab)
  for word in words.words() { notebook.lexicon.correct(word, from_notation("a-FORE")) }
  save_elsewhere(tab, notebook)
  tab
}

type Change = correct | confirm | forget

fn change_elsewhere(tab: BrowserTab, change: Change, word: Str, is_heard: Bool) -> Lexicon {
  var theirs = saved(tab)
  match change {
    :correct => theirs.lexicon.correct(word, from_notation("ELSE-where"))
    :confirm => theirs.lexicon.confirm([word])
    :forget => theirs.lexicon.forget(word)
  }

  save_elsewhere(tab, theirs, is_heard: is_heard)
  theirs.lexicon
}

// The editor is open on the compound. Confirming "lit" beside "old" changes nothing that's shown.
table Meanwhile   | hers: Str      | change: Change | word: Str      | button: Str            | is_refused: Bool {
  word_corrected  | ""             | :correct       | "old-fire-lit" | "Confirm"              | true
  word_confirmed  | ""             | :confirm       | "old-fire-lit" | "Confirm"              | true
  word_forgotten  | "old-fire-lit" | :forget        | "old-fire-lit" | "Save"                 | true
  corrected_again | "old-fire-lit" | :correct       | "old-fire-lit" | "Go back to the guess" | true
  part_corrected  | ""             | :correct       | "fire"         | "Confirm"              | true
  part_confirmed  | "old"          | :confirm       | "lit"          | "Confirm"              | true
  part_forgotten  | "old fire lit" | :forget        | "fire"         | "Save"                 | true
  unfollowed_part | "old-fire-lit" | :correct       | "fire"         | "Go back to the guess" | false
  shorter_word    | "old fire lit" | :correct       | "fire-lit"     | "Save"                 | false
}

test "the editor is refused just when another tab has changed the word, or a part that it follows" {
  set_time_limit(3m)
  (meanwhile, is_heard) = (each(Meanwhile.all), each(true, false))
  tab = open_with_hers(meanwhile.hers)
  tab.click("Correct “{compound}”")
  shown = saved(tab).lexicon.look_up(compound)
  var expected = change_elsewhere(tab, meanwhile.change, meanwhile.word, is_heard)
  tab.click(meanwhile.button)
  expect is_refused(tab) == meanwhile.is_refused
  if meanwhile.is_refused {
    expect not tab.has_text(css(".word-editor"), "This is how you've set it.")
    tab.click("Cancel")
  } else if meanwhile.button == "Save" {
    expected.correct(compound, shown.sounds)
  } else {
    expected.forget(compound)
  }

  expect saved(tab).lexicon == expected

  // Undo mustn't take back the other tab's change either.
  if tab.is_enabled("Undo") { tab.click("Undo") }
  expect saved(tab).lexicon.corrections.get(meanwhile.word)
    == expected.corrections.get(meanwhile.word)
}

test "nor does Your words or a restore replace a correction that this tab hasn't shown" {
  set_time_limit(2m)
  tab = open_with_hers("fire")
  is_restore = each(true, false)
  if is_restore {
    var backup = saved(tab)
    backup.lexicon.correct("fire", from_notation("FIRE"))
    restore(tab, json.encode(backup))
  } else {
    tab.click("Your words")
  }

  theirs = change_elsewhere(tab, :correct, "fire", false)
  tab.click(if is_restore { "Take the backup's “fire”" } else { "Forget “fire”" })
  expect saved(tab).lexicon == theirs
  expect tab.has_text(css("body"), "Another tab has changed “fire”")
  expect tab.texts(css("tbody .sounded-out"))[0] == "else·where"
}

test "nor does Undo or Redo" {
  set_time_limit(2m)
  tab = open_with_hers("fire")
  for button in ["Line 2, cell 2", "Line 3, cell 2", "Undo"] { tab.click(button) }
  theirs = change_elsewhere(tab, :correct, "lit", false)
  tab.click(each("Undo", "Redo"))
  expect saved(tab).lexicon == theirs and tab.is_disabled("Undo") and tab.is_disabled("Redo")
}
