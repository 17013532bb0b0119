import test_tabs { BrowserTab, css, open_tab }
import ./pages {
  cells_in, choose_from_poems, guessed, line, open_editor_on_fire, open_two_poems, open_with_draft,
  pattern_in, saved, syllables_field, verdicts,
}
import ./rules/notebook { Notebook }

with test_tabs

type Edit = paint | retype | keep | correct | add_line | delete_line | add_poem | delete_poem

fn make_edit(tab: BrowserTab, kind: Edit) {
  buttons: List<Text> = match kind {
    :paint => ["Line 2, cell 2"]
    :retype => return tab.paste("Your English", " so")
    :keep => ["Keep “why so proudly rush away?”"]
    :correct => ["Correct “why”", "Confirm"]
    :add_line => ["Add a line"]
    :delete_line => ["More for this line", "Delete this line"]
    :add_poem => ["Poems", "New poem…", "Begin"]
    :delete_poem => ["Poems", "Delete this poem", "Delete"]
  }

  for button in buttons { tab.click(button) }
}

// The poem and the line that are shown, with all that's saved.
fn scene(tab: BrowserTab) -> (Text, List<Text>, Notebook) {
  (tab.value("Title"), tab.texts(css(".workbench h2")), saved(tab))
}

test "Undo and Redo bring back what she saw before and after a change, wherever she has gone" {
  set_time_limit(3m)
  tab = open_two_poems()
  choose_from_poems(tab, "Green Stream, by Hwang Jini")
  tab.click("Work on line 2")
  before_first = scene(tab)
  make_edit(tab, each(Edit.all))
  after_first = scene(tab)
  choose_from_poems(tab, "Azaleas")
  tab.click("Work on line 2")
  before_second = scene(tab)
  tab.click("Line 2, cell 1")
  after_second = scene(tab)

  for (button, expected) in [
    ("Undo", before_second),
    ("Undo", before_first),
    ("Redo", after_first),
    ("Undo", before_first),
    ("Redo", after_first),
    ("Redo", after_second),
    ("Undo", before_second),
  ] {
    choose_from_poems(tab, "Azaleas")
    tab.click(button)
    expect scene(tab) == expected
  }
}

test "work that can't be saved stays on the page, and can be undone a step at a time" {
  set_time_limit(2m)
  tab = open_two_poems()
  tab.set_storage_full(true)
  for number in 1..=3 { tab.click("Line 2, cell {number}") }
  for (button, painted) in [("Undo", 2), ("Undo", 1), ("Redo", 2), ("Redo", 3)] {
    tab.click(button)
    expect tab.count(css(".line [data-beat=strong]")) == painted
  }
}

test "Redo shows the line that it changes" {
  tab = open_tab("/")
  tab.click("Line 3, cell 2")
  tab.click("Work on line 6")
  tab.click("Undo")
  tab.click("Redo")
  expect tab.is_visible("Line 3") and pattern_in(tab, line(3)) == "SSS|wSwS"
}

test "each line has its own draft, and its typing is undone by itself" {
  tab = open_with_draft("one")
  tab.type("Your English", "one two")
  expect tab.is_disabled("Previous line")
  tab.click("Next line")
  expect tab.value("Your English").starts_with("why so")
  tab.type("Your English", "three")
  tab.click("Work on line 6")
  expect tab.is_disabled("Next line")
  tab.click("Undo")
  expect tab.is_visible("Line 2") and tab.value("Your English").starts_with("why so")
  tab.click("Undo")
  expect tab.is_visible("Line 1") and tab.value("Your English").starts_with("[Emerald")
}

test "typing a title and typing a draft are a step each" {
  tab = open_tab("/")
  example_draft = tab.value("Your English")
  tab.type("Title", "Blue Stream")
  tab.type("Your English", "Cold stream")
  tab.click("Undo")
  expect tab.value("Your English") == example_draft and tab.value("Title") == "Blue Stream"
  tab.click("Undo")
  expect tab.value("Title") == "Green Stream, by Hwang Jini" and tab.is_disabled("Undo")
}

test "Undo takes back a correction in its turn, and not with a later change" {
  set_time_limit(2m)
  tab = open_editor_on_fire()
  tab.type(syllables_field, "fi-re")
  tab.click("Save")
  tab.click("Add a cell to line 2")
  tab.click("confirm all 10")
  for _ in 0..2 { tab.click("Undo") }
  expect cells_in(tab, line(1)) == "[cold][white][stream,]|[fi-][re][and][smoke]"
  expect tab.texts(css("{line(2)} .guesses")) == ["5 guesses"]
  tab.click("Undo")
  expect guessed(tab) == "cold white stream, fire and smoke"
  tab.click("Redo")
  tab.click("Work on line 1")
  expect guessed(tab) == "cold white stream, and smoke" and verdicts(tab) == ["Perfect fit"]
}
