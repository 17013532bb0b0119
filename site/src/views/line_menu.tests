import test_tabs { BrowserTab, css, open_tab }
import ../pages { choose_for_line, line, pattern_in }

with test_tabs

fn first_syllables(tab: BrowserTab) -> Text {
  tab.texts(css(".line .phrase:first-child .cell:first-child")).join(" ")
}

test "a new line has the last line's rhythm, and is ready to be typed" {
  tab = open_tab("/")
  tab.click("Add a line")
  expect pattern_in(tab, line(7)) == "SwSw|SwS"
  expect tab.is_visible("Line 7")
    and tab.value("Your English") == ""
    and tab.is_focused("Your English")
}

test "a deleted line comes back with Undo, and the last one can't be deleted" {
  tab = open_tab("/")
  tab.click("Work on line 3")
  choose_for_line(tab, "Delete this line")
  expect first_syllables(tab) == "jade- why turn- bright why"
  expect tab.value("Your English").starts_with("[turning")
  tab.click("Undo")
  expect tab.value("Your English").starts_with("Once you")
  for _ in 0..5 { choose_for_line(tab, "Delete this line") }
  tab.click("More for this line")
  expect tab.count(css(".line")) == 1 and tab.is_disabled("Delete this line")
}

test "a line can be moved with the keys" {
  tab = open_tab("/")
  tab.focus(css(".lines > li:first-child > button"))
  for key in ["space", "down", "down", "space"] { tab.press(key) }
  expect first_syllables(tab) == "why once jade- turn- bright why"
  expect tab.is_visible("Line 3")
}

test "the original is traced only when that's asked for" {
  tab = open_tab("/")
  tab.click("Edit the original")
  tab.type("This line in Korean", "no Korean")
  expect tab.is_disabled("Save and trace")
  tab.type("This line in Korean", "나 보기가 / 역겨워")
  tab.click("Save")
  expect pattern_in(tab, line(1)) == "SeS|SwwS"
  choose_for_line(tab, "Trace the original's phrases")
  expect pattern_in(tab, line(1)) == "eeee|eee"
  choose_for_line(tab, "Edit the original…")
  tab.type("This line in Korean", "가실 때에는")
  tab.click("Save and trace")
  expect pattern_in(tab, line(1)) == "ee|eee"
}

test "a preset goes in one line, and can then be given to them all" {
  tab = open_tab("/")
  choose_for_line(tab, "Start from a rhythm")
  tab.click("Iambic pentameter")
  expect tab.texts(css(".line .balance"))[..2] == ["4 + 7", "4 + 4"]
  choose_for_line(tab, "Give every line this rhythm")
  expect pattern_in(tab, line(6)) == "wSwS|wSwSwSo"
}
