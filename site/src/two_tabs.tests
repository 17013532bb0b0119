// What one tab does when another changes her poems or her words.
import json
import test_tabs { BrowserTab, css, open_tab }
import ./pages {
  begin_azaleas, candidate, choose_from_poems, confirmed_words, correct, her_words, line,
  open_editor_on_fire, open_new_poem, open_two_poems, open_with_draft, pattern_in, restore,
  save_elsewhere, saved, syllables_field, titles,
}
import ./rules/lexicon { Lexicon }
import ./rules/notebook { Line, Notebook }
import ./rules/rhythm { Rhythm }
import ./rules/sounds { from_notation }

with test_tabs

test "two tabs can work on different poems" {
  set_time_limit(2m)
  (first, second) = (open_tab("/"), open_tab("/"))
  begin_azaleas(second)
  first.type("Your English", "stream")
  second.type("Your English", "flowers")
  expect (first.value("Your English"), second.value("Your English")) == ("stream", "flowers")
}

test "another tab's work shows here, and can't be undone from here" {
  (first, second) = (open_tab("/"), open_tab("/"))
  first.click("Line 3, cell 2")
  expect first.is_enabled("Undo")
  second.click("Line 3, cell 4")
  expect pattern_in(first, line(3)) == "SSS|SSwS" and first.is_disabled("Undo")
}

test "a line that another tab shortens or lengthens is drawn whole, even while it's being moved" {
  set_time_limit(2m)
  (pattern, is_moving) = (each("S|w", "SwSw|SwSw|SwS"), each(true, false))
  tab = open_with_draft("Cold white stream")
  if is_moving { tab.press_in("Move Line 1", "space") } else { tab.click("Translation") }
  var theirs = saved(tab)
  theirs.change_line(1, 1, it => it.rhythm = Rhythm(pattern))
  save_elsewhere(tab, theirs)
  if not is_moving {
    expect tab.count(css(".verses > li:first-child .swatch")) == Rhythm(pattern).cells.size
    tab.click("Grid")
  }

  expect pattern_in(tab, line(1)) == pattern and pattern_in(tab, candidate(1)) == pattern
}

test "an original that's saved after another tab has deleted its poem goes into no other poem" {
  set_time_limit(2m)
  first = open_tab("/")
  begin_azaleas(first)
  second = open_tab("/")
  first.click("Edit the original")
  first.type("This line in Korean", "고친 줄")
  choose_from_poems(second, "Delete this poem")
  second.click("Delete")
  first.click("Save and trace")
  expect pattern_in(second, line(1)) == "SeS|SwwS"
  expect first.value("This line in Korean") == "고친 줄"
  expect first.has_text(css("dialog .problem"), "Another tab has changed this line")
}

test "a question about one poem never deletes another" {
  set_time_limit(2m)
  first = open_tab("/")
  begin_azaleas(first)
  second = open_tab("/")
  choose_from_poems(first, "Delete this poem")
  choose_from_poems(second, "Delete this poem")
  second.click("Delete")
  choose_from_poems(second, "New poem…")
  second.type("Its title", "Snow")
  second.click("Begin")
  first.click("Delete")
  expect titles(second) == ["Green Stream, by Hwang Jini", "Snow"]
  expect first.is_visible("Another tab has changed “Azaleas”, so nothing was deleted.")
}

// What another tab may do while a dialog is open in this one.
type PoemChange =
  | other_poem_changed
  | line_changed
  | lines_swapped
  | line_deleted
  | line_replaced
  | poem_deleted
  | poem_replaced

fn PoemChange.apply(self, edit theirs: Notebook) {
  match self {
    :other_poem_changed => theirs.change_line(1, 2, it => it.draft = "snow")
    :line_changed => theirs.change_line(2, 2, it => it.rhythm = Rhythm("SwS"))
    :lines_swapped => theirs.change_poem(2, it => it.lines.reverse())
    :line_deleted | :line_replaced => theirs.change_poem(2, it => it.remove_line(2))
    :poem_deleted | :poem_replaced => _ = theirs.remove_poem(copy theirs.poems[1])
  }

  if self is :line_replaced { theirs.change_poem(2, it => it.add_line()) }
  if self is :poem_replaced { theirs.add_poem("Snow", "눈\n눈이 온다") }
}

fn change_elsewhere(tab: BrowserTab, meanwhile: PoemChange) -> Notebook {
  var theirs = saved(tab)
  meanwhile.apply(edit theirs)
  save_elsewhere(tab, theirs)
  theirs
}

test "an original replaces only the line that she saw, and is otherwise left in its field" {
  set_time_limit(2m)
  tab = open_two_poems()
  seen = saved(tab).poems[1].lines[1]
  tab.click("Edit the original")
  tab.type("This line in Korean", "고친 줄")
  var expected = change_elsewhere(tab, each(PoemChange.all))
  expect tab.value("This line in Korean") == "고친 줄"
  tab.click("Save and trace")
  is_there = expected.poems.any(other => other.lines.has(seen))
  if is_there {
    expected.change_line(2, 2, it => it = Line {
      ..seen,
      original: "고친 줄",
      rhythm: Rhythm("ee|e"),
    })
  }

  expect saved(tab) == expected
  expect tab.is_visible("This line in Korean") == not is_there
}

test "a poem is deleted only as it was when she was asked" {
  set_time_limit(2m)
  tab = open_two_poems()
  seen = saved(tab).poems[1]
  choose_from_poems(tab, "Delete this poem")
  theirs = change_elsewhere(tab, each(PoemChange.all))
  tab.click("Delete")
  expect saved(tab).poems == theirs.poems.filter(other => other != seen)
}

test "two tabs that correct words at once lose neither's" {
  set_time_limit(2m)
  first = open_editor_on_fire()
  second = open_tab("/")
  first.type(syllables_field, "fi-re")
  second.click("Correct “smoke”")
  second.type(syllables_field, "smo-ke")
  second.click("Save")
  first.click("Save")
  second.click("confirm all 4")
  first.reload()
  for tab in [first, second] {
    expect confirmed_words(tab).join(" ") == "cold white stream fi·re and smo·ke"
  }
}

fn is_refused(tab: BrowserTab) -> Bool {
  tab.texts(css(".word-editor [role=alert]")).any(text => text.starts_with("Another tab"))
}

test "a guess isn't called hers, or saved over another tab's correction" {
  set_time_limit(2m)
  first = open_new_poem("sapphire moon")
  first.click("Correct “sapphire”")
  second = open_tab("/")
  correct(second, "sapphire", "sap-phi-er")
  expect first.value(syllables_field) == "sap-phire"
  expect not first.has_text(css(".word-editor"), "This is how you've set it.")
  first.click("Confirm")
  expect is_refused(first)
  first.type(syllables_field, "sapph-ire")
  first.click("Save")
  expect is_refused(first)
  first.click("Cancel")
  expect confirmed_words(first) == ["sap·phi·er"] and confirmed_words(second) == ["sap·phi·er"]

  first.click("Correct “sapphire”")
  expect first.value(syllables_field) == "sap-phi-er" and not is_refused(first)
  expect first.has_text(css(".word-editor"), "This is how you've set it.")
  first.type(syllables_field, "saf-fi-er")
  first.click("Save")
  expect confirmed_words(second) == ["saf·fi·er"]
}

test "an editor that's out of date works again once the other tab undoes its change" {
  set_time_limit(2m)
  first = open_new_poem("sapphire moon")
  first.click("Correct “sapphire”")
  second = open_tab("/")
  correct(second, "sapphire", "sap-phi-er")
  expect first.has_text(css(".word-editor"), "This is out of date")
  first.click("Confirm")
  expect is_refused(first)
  second.click("Undo")
  expect first.has_text(css(".word-editor"), "This is the page's guess.")
  first.click("Confirm")
  expect first.count(css(".word-editor")) == 0
  expect confirmed_words(first) == ["sap·phire"] and confirmed_words(second) == ["sap·phire"]
}

test "another tab's correction to another word doesn't get in the way" {
  set_time_limit(2m)
  first = open_new_poem("sapphire moon")
  first.click("Correct “sapphire”")
  correct(open_tab("/"), "moon", "moo-n")
  first.click("Confirm")
  expect her_words(first) == ["moon", "sapphire"]
}

const compound = "old-fire-lit"

// Opens a line that has the compound, with these words corrected.
fn open_with_hers(words: Str) -> BrowserTab {
  tab = open_tab("/")
  tab.type("Your English", compound)
  var notebook = saved(tab)
  for word in words.words() { notebook.lexicon.correct(word, from_notation("a-FORE")) }
  save_elsewhere(tab, notebook)
  tab
}

type Revision = correct | confirm | forget

fn revise_elsewhere(tab: BrowserTab, revision: Revision, word: Str, is_heard: Bool) -> Lexicon {
  var theirs = saved(tab)
  match revision {
    :correct => theirs.lexicon.correct(word, from_notation("ELSE-where"))
    :confirm => theirs.lexicon.confirm([word])
    :forget => theirs.lexicon.forget(word)
  }

  save_elsewhere(tab, theirs, is_heard: is_heard)
  theirs.lexicon
}

// The editor is open on the compound. Confirming "lit" beside "old" changes nothing that's shown.
table WordChange  | hers: Str      | revision: Revision | word: Str      | button: Str            | is_refused: Bool {
  word_corrected  | ""             | :correct           | "old-fire-lit" | "Confirm"              | true
  word_confirmed  | ""             | :confirm           | "old-fire-lit" | "Confirm"              | true
  word_forgotten  | "old-fire-lit" | :forget            | "old-fire-lit" | "Save"                 | true
  corrected_again | "old-fire-lit" | :correct           | "old-fire-lit" | "Go back to the guess" | true
  part_corrected  | ""             | :correct           | "fire"         | "Confirm"              | true
  part_confirmed  | "old"          | :confirm           | "lit"          | "Confirm"              | true
  part_forgotten  | "old fire lit" | :forget            | "fire"         | "Save"                 | true
  unfollowed_part | "old-fire-lit" | :correct           | "fire"         | "Go back to the guess" | false
  shorter_word    | "old fire lit" | :correct           | "fire-lit"     | "Save"                 | false
}

test "the editor is refused just when another tab has changed the word, or a part that it follows" {
  set_time_limit(3m)
  (meanwhile, is_heard) = (each(WordChange.all), each(true, false))
  tab = open_with_hers(meanwhile.hers)
  tab.click("Correct “{compound}”")
  shown = saved(tab).lexicon.look_up(compound)
  var expected = revise_elsewhere(tab, meanwhile.revision, meanwhile.word, is_heard)
  tab.click(meanwhile.button)
  expect is_refused(tab) == meanwhile.is_refused
  if meanwhile.is_refused {
    expect not tab.has_text(css(".word-editor"), "This is how you've set it.")
    tab.click("Cancel")
  } else if meanwhile.button == "Save" {
    expected.correct(compound, shown.sounds)
  } else {
    expected.forget(compound)
  }

  expect saved(tab).lexicon == expected

  // Undo mustn't take back the other tab's change either.
  if tab.is_enabled("Undo") { tab.click("Undo") }
  expect saved(tab).lexicon.corrections.get(meanwhile.word)
    == expected.corrections.get(meanwhile.word)
}

test "neither Your words nor a restore replaces a correction that this tab hasn't shown" {
  set_time_limit(2m)
  tab = open_with_hers("fire")
  is_restore = each(true, false)
  if is_restore {
    var backup = saved(tab)
    backup.lexicon.correct("fire", from_notation("FIRE"))
    restore(tab, json.encode(backup))
  } else {
    tab.click("Your words")
  }

  theirs = revise_elsewhere(tab, :correct, "fire", false)
  tab.click(if is_restore { "Take the backup's “fire”" } else { "Forget “fire”" })
  expect saved(tab).lexicon == theirs
  expect tab.has_text(css("body"), "Another tab has changed “fire”")
  expect tab.texts(css("tbody .sounded-out"))[0] == "else·where"
}

test "neither Undo nor Redo replaces a correction that this tab hasn't shown" {
  set_time_limit(2m)
  tab = open_with_hers("fire")
  for button in ["Line 2, cell 2", "Line 3, cell 2", "Undo"] { tab.click(button) }
  theirs = revise_elsewhere(tab, :correct, "lit", false)
  tab.click(each("Undo", "Redo"))
  expect saved(tab).lexicon == theirs and tab.is_disabled("Undo") and tab.is_disabled("Redo")
}
