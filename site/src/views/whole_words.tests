// Words with a sign in them, which no pause may part.
import test_tabs { BrowserTab, css }
import ../pages { cells_in, confirmed_words, correct, line, open_new_poem, verdicts, wordings }

with test_tabs

test "a pause doesn't fall inside a word that has “&” in it" {
  set_time_limit(2m)
  tab = open_new_poem("We heard R&B all night")
  expect verdicts(tab) == ["1 extra, 1 missing"]
  expect tab.texts(css("{line(1)} .phrase:first-child .syllable")) == ["we", "heard"]
  tab.type("Your English", "The old black & white moon sets")
  expect verdicts(tab) == ["Perfect fit"] and tab.count(css(".word")) == 7

  typed = "The old black-&-white moon sets"
  tab.type("Your English", typed)
  expect verdicts(tab) == ["1 extra, 1 missing"] and wordings(tab) == [typed]
  expect tab.texts(css("{line(1)} .phrase:first-child .syllable")) == ["the", "old"]
  expect tab.texts(css(".word")) == ["the", "old", "black·and·white", "moon", "sets"]
  for button in ["Translation", "Copy the English", "Download"] { tab.click(button) }
  expect tab.copied() == typed and tab.downloads()[0].text().lines().last() == typed
}

test "a word that has “&” in it follows its parts" {
  tab = open_new_poem("black and white")
  tab.click("confirm all 3")
  tab.type("Your English", "black-&-white")
  expect tab.texts(css("{line(1)} .syllable")) == ["black-", "and-", "white"]
  expect confirmed_words(tab) == ["black·and·white"] and tab.count(css(".guess")) == 0
}

test "a fraction is one word, which can be corrected" {
  set_time_limit(2m)
  tab = open_new_poem("The pale ½ moon has set")
  expect tab.texts(css(".word")) == ["the", "pale", "½", "moon", "has", "set"]
  expect cells_in(tab, line(1)).starts_with("[the][pale][½]|")
  correct(tab, "½", "half")
  expect verdicts(tab) == ["1 missing"]
  expect cells_in(tab, line(1)).starts_with("[the][pale][half]|")
}

test "a whole number with a fraction is corrected apart from any other number" {
  set_time_limit(2m)
  tab = open_new_poem("11")
  correct(tab, "11", "e-lev-en")
  tab.type("Your English", "Walked 1½ miles to sea")
  expect tab.texts(css(".word .guess")) == ["walked", "1·½", "miles", "to", "sea"]
  correct(tab, "1½", "one-and-a-half")
  expect verdicts(tab) == ["2 extra, 1 missing"]
  expect tab.texts(css("{line(1)} .phrase:first-child .syllable"))
    == ["walked", "one-", "and-", "a-", "half"]
  tab.type("Your English", "11 ½")
  expect confirmed_words(tab) == ["e·lev·en"]
  expect tab.texts(css(".word .guess")) == ["½"]
}
