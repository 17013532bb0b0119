import test_tabs { BrowserTab, css, open_tab }
import ../pages { begin_azaleas, choose_from_poems, line, pattern_in, titles }

with test_tabs

test "a new poem is traced from its original, and is still open after a reload" {
  tab = open_tab("/")
  begin_azaleas(tab)
  tab.reload()
  expect tab.value("Title") == "Azaleas" and tab.count(css(".line")) == 2
  expect (pattern_in(tab, line(1)), pattern_in(tab, line(2))) == ("eeee|eee", "ee|eee")
  tab.type("Your English", "When you go")
  choose_from_poems(tab, "Green Stream, by Hwang Jini")
  expect tab.value("Your English").starts_with("[Emerald")
  tab.click("Undo")
  expect tab.value("Title") == "Azaleas" and tab.value("Your English") == ""
}

test "tracing counts a gloss after a space, and skips a private-use character" {
  tab = open_tab("/")
  choose_from_poems(tab, "New poem…")
  tab.type("The original, if you have it", "청산리 (靑山裏) 벽계수야\n말\u{e982} 없다")
  tab.click("Begin")
  expect tab.texts(css(".balance")) == ["3 + 3 + 4", "1 + 2"]
}

test "a poem can be begun with nothing filled in, and named later" {
  tab = open_tab("/")
  choose_from_poems(tab, "New poem…")
  tab.click("Begin")
  expect pattern_in(tab, line(1)) == "eee|eeee"
  expect titles(tab) == ["Green Stream, by Hwang Jini", "Untitled"]
  tab.type("Title", "Snow")
  expect titles(tab)[1] == "Snow"
}

test "deleting the only poem leaves a blank one, and keeps the corrections" {
  tab = open_tab("/")
  tab.click("confirm all 12")
  choose_from_poems(tab, "Delete this poem")
  tab.click("Cancel")
  expect tab.count(css(".line")) == 6
  choose_from_poems(tab, "Delete this poem")
  tab.click("Delete")
  expect titles(tab) == ["Untitled"]
  tab.type("Your English", "deep water")
  expect tab.is_visible("All confirmed")
}
