import test_tabs { BrowserTab, css, open_tab }
import ../pages { begin_azaleas, choose_from_poems, line, pattern_in, titles }

with test_tabs

test "a new poem is traced from its original, and is still open after a reload" {
  tab = open_tab("/")
  begin_azaleas(tab)
  tab.reload()
  expect tab.value("Title") == "Azaleas" and tab.count(css(".line")) == 2
  expect (pattern_in(tab, line(1)), pattern_in(tab, line(2))) == ("eeee|eee", "ee|eee")
  tab.type("Your English", "When you go")
  choose_from_poems(tab, "Green Stream, by Hwang Jini")
  expect tab.value("Your English").starts_with("[Emerald")
  tab.click("Undo")
  expect tab.value("Title") == "Azaleas" and tab.value("Your English") == ""
}

test "a poem can be begun with nothing filled in, and named later" {
  tab = open_tab("/")
  choose_from_poems(tab, "New poem…")
  tab.click("Begin")
  expect pattern_in(tab, line(1)) == "eee|eeee"
  expect titles(tab) == ["Green Stream, by Hwang Jini", "Untitled"]
  tab.type("Title", "Snow")
  expect titles(tab)[1] == "Snow"
}

test "deleting the only poem leaves a blank one, and keeps the corrections" {
  tab = open_tab("/")
  tab.click("confirm all 12")
  choose_from_poems(tab, "Delete this poem")
  tab.click("Cancel")
  expect tab.count(css(".line")) == 6
  choose_from_poems(tab, "Delete this poem")
  tab.click("Delete")
  expect titles(tab) == ["Untitled"]
  tab.type("Your English", "deep water")
  expect tab.is_visible("All confirmed")
}

test "two tabs can work on different poems" {
  set_time_limit(2m)
  (first, second) = (open_tab("/"), open_tab("/"))
  begin_azaleas(second)
  first.type("Your English", "stream")
  second.type("Your English", "flowers")
  expect (first.value("Your English"), second.value("Your English")) == ("stream", "flowers")
}

test "an original that's saved after another tab has deleted its poem goes into no other poem" {
  set_time_limit(2m)
  first = open_tab("/")
  begin_azaleas(first)
  second = open_tab("/")
  first.click("Edit the original")
  first.type("This line in Korean", "고친 줄")
  choose_from_poems(second, "Delete this poem")
  second.click("Delete")
  first.click("Save and trace")
  expect pattern_in(second, line(1)) == "SeS|SwwS"
  expect first.value("This line in Korean") == "고친 줄"
  expect first.has_text(css("dialog .problem"), "Another tab has changed this line")
}

test "a question about one poem never deletes another" {
  set_time_limit(2m)
  first = open_tab("/")
  begin_azaleas(first)
  second = open_tab("/")
  choose_from_poems(first, "Delete this poem")
  choose_from_poems(second, "Delete this poem")
  second.click("Delete")
  choose_from_poems(second, "New poem…")
  second.type("Its title", "Snow")
  second.click("Begin")
  first.click("Delete")
  expect titles(second) == ["Green Stream, by Hwang Jini", "Snow"]
  expect first.is_visible("Another tab has changed “Azaleas”, so nothing was deleted.")
}
