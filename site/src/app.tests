import test_tabs { becomes_true, css, open_tab, role }
import ./pages {
  cells_in, choose_for_line, dotted, line, open_new_poem, pattern_in, syllables_field, verdicts,
  wordings,
}

with test_tabs

test "a first visit shows a sijo, with the closest wording in each line's cells" {
  tab = open_tab("/")
  expect tab.texts(css(".balance")) == ["3 + 4", "4 + 4", "3 + 4", "4 + 4", "3 + 5", "4 + 3"]
  expect pattern_in(tab, line(2)) == "SwSw|SwSo"
  expect cells_in(tab, line(2)) == "[why][so][proud-][ly]|[rush][a-][way][]"
  expect tab.texts(css("{line(2)} .verdict")) == ["Perfect fit"]
  expect cells_in(tab, line(4)) == "[turn-][ing][home-][ward]|[is nev-][er][ea-][sy]"
  expect tab.texts(css("{line(4)} .verdict")) == ["1 extra"]
}

test "each line of the example has its closest wording, its guesses and its verdict" {
  tab = open_tab("/")
  expect dotted(tab) == "jade- green stream deep in the hills"
  tab.click("Translation")
  expect tab.texts(css(".english, .judgment")).chunks(2).map(verse => verse.join(" ")) == [
    "Jade-green stream deep in the hills, 6 guesses Perfect fit",
    "why so proudly rush away? 5 guesses Perfect fit",
    "Once you reach the open sea, 6 guesses Perfect fit",
    "turning homeward is never easy. 5 guesses 1 extra",
    "Bright moonlight fills the empty hills; 6 guesses Perfect fit",
    "why not linger here and rest? 6 guesses Perfect fit",
  ]
  expect tab.texts(css(".verdict"))
    == ["Perfect fit", "Perfect fit", "Perfect fit", "1 extra", "Perfect fit", "Perfect fit"]
}

test "the README's worked example runs as it's shown" {
  set_time_limit(2m)
  tab = open_new_poem("")
  tab.click("Strong")
  for cell in [1, 3, 4, 7] { tab.click("Line 1, cell {cell}") }
  tab.click("Weak")
  tab.drag("Line 1, cell 5", "Line 1, cell 6")
  expect pattern_in(tab, line(1)) == "SeS|SwwS"
  tab.type("Your English", "[Emerald / Jade-green] stream, [deep / hidden] in the hills")
  expect wordings(tab) == [
    "Jade-green stream, deep in the hills",
    "Emerald stream, deep in the hills",
    "Jade-green stream, hidden in the hills",
    "Emerald stream, hidden in the hills",
  ]
  expect verdicts(tab) == ["Perfect fit", "1 extra", "1 extra", "2 extra"]
  expect tab.texts(css(".word .guess"))[0] == "em·er·ald"
  for button in ["Correct “emerald”", "Join er and ald", "Save"] { tab.click(button) }
  chosen = "Emerald stream, deep in the hills"
  expect wordings(tab)[0] == chosen and verdicts(tab)[0] == "Perfect fit"
  for button in ["Keep “{chosen}”", "Translation"] { tab.click(button) }
  expect tab.texts(css(".english:not(.unsettled)")) == [chosen]
}

test "the welcome stays away once it's hidden, and the help is still there" {
  tab = open_tab("/")
  tab.click("Hide this")
  tab.reload()
  expect not tab.is_visible("Hide this")
  tab.click("How it works")
  expect tab.is_visible("A pause has to come between two words.")
}

test "J and K go from line to line" {
  tab = open_tab("/")
  for key in ["k", "j", "j", "j", "k"] { tab.press(key) }
  expect tab.is_visible("Line 3")
}

test "a click outside a dialog doesn't throw away what's typed in it" {
  (buttons, field) = each(
    ("Edit the original", "This line in Korean"),
    ("Correct “stream”", syllables_field),
    ("Poems > New poem…", "The original, if you have it"),
  )

  tab = open_tab("/")
  for button in buttons.split_text(" > ") { tab.click(button) }
  tab.type(field, "새-줄")
  tab.point_at(css("dialog"), -20.0, -20.0)
  tab.pointer_down()
  tab.pointer_up()
  expect tab.is_visible(field) and tab.value(field) == "새-줄"
}

test "every screen fits a phone, even with a long line" {
  set_time_limit(2m)
  tab = open_tab("/")
  tab.resize(360, 740)
  choose_for_line(tab, "Start from a rhythm")
  tab.click("Iambic pentameter")
  tab.type("Your English", "[Incomprehensibilities / streams]")
  tab.click("confirm all 2")
  for screen in ["Translation", "Your words", "Grid"] {
    tab.click(screen)
    expect not tab.overflows_horizontally(css("html"))
  }

  tab.click("Work on line 2")
  expect becomes_true(2s, () => 0.0 <= tab.bounding_box("Your English").y < 700.0)
}

test "nothing that's clicked or typed at random breaks the page" {
  set_time_limit(3m)
  open_tab("/").run_random_steps(150)
}
