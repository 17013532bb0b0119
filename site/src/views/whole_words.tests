// Words with a sign in them, which no pause may part.
import test_tabs { css }
import ../pages { line, open_new_poem, verdicts, wordings }

with test_tabs

test "a pause doesn't fall inside a word that has “&” in it" {
  set_time_limit(2m)
  tab = open_new_poem("We heard R&B all night")
  expect verdicts(tab) == ["1 extra, 1 missing"]
  expect tab.texts(css("{line(1)} .phrase:first-child .syllable")) == ["we", "heard"]
  tab.type("Your English", "The old black & white moon sets")
  expect verdicts(tab) == ["Perfect fit"] and tab.count(css(".word")) == 7

  typed = "The old black-&-white moon sets"
  tab.type("Your English", typed)
  expect verdicts(tab) == ["1 extra, 1 missing"] and wordings(tab) == [typed]
  expect tab.texts(css("{line(1)} .phrase:first-child .syllable")) == ["the", "old"]
  expect tab.texts(css(".word")) == ["the", "old", "black·and·white", "moon", "sets"]
  for button in ["Translation", "Copy the English", "Download"] { tab.click(button) }
  expect tab.copied() == typed and tab.downloads()[0].text().lines().last() == typed
}

test "a word that has “&” in it follows its parts" {
  tab = open_new_poem("black and white")
  tab.click("confirm all 3")
  tab.type("Your English", "black-&-white")
  expect tab.texts(css("{line(1)} .syllable")) == ["black-", "and-", "white"]
  expect tab.texts(css(".word.confirmed")) == ["black·and·white"] and tab.count(css(".guess")) == 0
}
