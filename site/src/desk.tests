import json
import test_tabs { BrowserTab, css, open_tab }
import ./pages { choose_from_poems, save_elsewhere, saved }

with test_tabs

// Opens the page at the second line of the second poem.
fn open_two_poems() -> BrowserTab {
  var poems = example.first_notebook()
  poems.add_poem("Azaleas", "나 보기가\n가실 때에는")
  tab = open_tab("/")
  save_elsewhere(tab, poems)
  tab.store(:local, "place", json.encode(Place { poem: 2, line: 2 }))
  tab.reload()
  tab
}

// What another tab may do while a dialog is open in this one.
type Meanwhile =
  | other_poem_changed
  | line_changed
  | lines_swapped
  | line_deleted
  | line_replaced
  | poem_deleted
  | poem_replaced

fn Meanwhile.apply(self, edit theirs: Notebook) {
  match self {
    :other_poem_changed => theirs.change_line(1, 2, it => it.draft = "snow")
    :line_changed => theirs.change_line(2, 2, it => it.rhythm = Rhythm("SwS"))
    :lines_swapped => theirs.change_poem(2, it => it.lines.reverse())
    :line_deleted | :line_replaced => theirs.change_poem(2, it => it.remove_line(2))
    :poem_deleted | :poem_replaced => _ = theirs.remove_poem(copy theirs.poems[1])
  }

  if self is :line_replaced { theirs.change_poem(2, it => it.add_line()) }
  if self is :poem_replaced { theirs.add_poem("Snow", "눈\n눈이 온다") }
}

fn change_elsewhere(tab: BrowserTab, meanwhile: Meanwhile) -> Notebook {
  var theirs = saved(tab)
  meanwhile.apply(edit theirs)
  save_elsewhere(tab, theirs)
  theirs
}

test "an original replaces only the line that she saw, and is otherwise left in its field" {
  set_time_limit(2m)
  tab = open_two_poems()
  seen = saved(tab).poems[1].lines[1]
  tab.click("Edit the original")
  tab.type("This line in Korean", "고친 줄")
  var expected = change_elsewhere(tab, each(Meanwhile.all))
  expect tab.value("This line in Korean") == "고친 줄"
  tab.click("Save and trace")
  is_there = expected.poems.any(other => other.lines.has(seen))
  if is_there {
    expected.change_line(2, 2, it => it = Line {
      ..seen,
      original: "고친 줄",
      rhythm: Rhythm("ee|e"),
    })
  }

  expect saved(tab) == expected
  expect tab.is_visible("This line in Korean") == not is_there
}

test "a poem is deleted only as it was when she was asked" {
  set_time_limit(2m)
  tab = open_two_poems()
  seen = saved(tab).poems[1]
  choose_from_poems(tab, "Delete this poem")
  theirs = change_elsewhere(tab, each(Meanwhile.all))
  tab.click("Delete")
  expect saved(tab).poems == theirs.poems.filter(other => other != seen)
}

type Edit = paint | retype | keep | correct | add_line | delete_line | add_poem | delete_poem

fn make_edit(tab: BrowserTab, kind: Edit) {
  buttons: List<Text> = match kind {
    :paint => ["Line 2, cell 2"]
    :retype => return tab.paste("Your English", " so")
    :keep => ["Keep “why so proudly rush away?”"]
    :correct => ["Correct “why”", "Confirm"]
    :add_line => ["Add a line"]
    :delete_line => ["More for this line", "Delete this line"]
    :add_poem => ["Poems", "New poem…", "Begin"]
    :delete_poem => ["Poems", "Delete this poem", "Delete"]
  }

  for button in buttons { tab.click(button) }
}

// The poem and the line that are shown, with all that's saved.
fn scene(tab: BrowserTab) -> (Text, List<Text>, Notebook) {
  (tab.value("Title"), tab.texts(css(".workbench h2")), saved(tab))
}

test "Undo and Redo bring back what she saw before and after a change, wherever she has gone" {
  set_time_limit(3m)
  tab = open_two_poems()
  choose_from_poems(tab, "Green Stream, by Hwang Jini")
  tab.click("Work on line 2")
  before_first = scene(tab)
  make_edit(tab, each(Edit.all))
  after_first = scene(tab)
  choose_from_poems(tab, "Azaleas")
  tab.click("Work on line 2")
  before_second = scene(tab)
  tab.click("Line 2, cell 1")
  after_second = scene(tab)

  for (button, expected) in [
    ("Undo", before_second),
    ("Undo", before_first),
    ("Redo", after_first),
    ("Undo", before_first),
    ("Redo", after_first),
    ("Redo", after_second),
    ("Undo", before_second),
  ] {
    choose_from_poems(tab, "Azaleas")
    tab.click(button)
    expect scene(tab) == expected
  }
}

test "work that can't be saved stays on the page, and can be undone a step at a time" {
  set_time_limit(2m)
  tab = open_two_poems()
  tab.set_storage_full(true)
  for number in 1..=3 { tab.click("Line 2, cell {number}") }
  for (button, painted) in [("Undo", 2), ("Undo", 1), ("Redo", 2), ("Redo", 3)] {
    tab.click(button)
    expect tab.count(css(".line [data-beat=strong]")) == painted
  }
}
