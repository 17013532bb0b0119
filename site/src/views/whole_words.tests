// Words with an “&”, a fraction, a symbol or punctuation in them, which no pause may part.
import test_tabs { BrowserTab, css }
import ../pages {
  candidate, cells_in, confirmed_words, correct, guessed, line, open_new_poem, open_with_draft,
  syllables_field, verdicts, wordings,
}

with test_tabs

test "a pause doesn't fall inside a word that has “&” in it" {
  set_time_limit(2m)
  tab = open_new_poem("We heard R&B all night")
  expect verdicts(tab) == ["1 extra, 1 missing"]
  expect tab.texts(css("{line(1)} .phrase:first-child .syllable")) == ["we", "heard"]
  tab.type("Your English", "The old black & white moon sets")
  expect verdicts(tab) == ["Perfect fit"] and tab.count(css(".word")) == 7

  typed = "The old black-&-white moon sets"
  tab.type("Your English", typed)
  expect verdicts(tab) == ["1 extra, 1 missing"] and wordings(tab) == [typed]
  expect tab.texts(css("{line(1)} .phrase:first-child .syllable")) == ["the", "old"]
  expect tab.texts(css(".word")) == ["the", "old", "black·and·white", "moon", "sets"]
  for button in ["Translation", "Copy the English", "Download"] { tab.click(button) }
  expect tab.copied() == typed and tab.downloads()[0].text().lines().last() == typed
}

test "a word that has “&” in it follows its parts" {
  tab = open_new_poem("black and white")
  tab.click("confirm all 3")
  tab.type("Your English", "black-&-white")
  expect tab.texts(css("{line(1)} .syllable")) == ["black-", "and-", "white"]
  expect confirmed_words(tab) == ["black·and·white"] and tab.count(css(".guess")) == 0
}

test "a fraction is one word, which can be corrected" {
  set_time_limit(2m)
  tab = open_new_poem("The pale ½ moon has set")
  expect tab.texts(css(".word")) == ["the", "pale", "½", "moon", "has", "set"]
  expect cells_in(tab, line(1)).starts_with("[the][pale][½]|")
  correct(tab, "½", "half")
  expect verdicts(tab) == ["1 missing"]
  expect cells_in(tab, line(1)).starts_with("[the][pale][half]|")
}

test "a whole number with a fraction is corrected apart from any other number" {
  set_time_limit(2m)
  tab = open_new_poem("11")
  correct(tab, "11", "e-lev-en")
  tab.type("Your English", "Walked 1½ miles to sea")
  expect tab.texts(css(".word .guess")) == ["walked", "1·½", "miles", "to", "sea"]
  correct(tab, "1½", "one-and-a-half")
  expect verdicts(tab) == ["2 extra, 1 missing"]
  expect tab.texts(css("{line(1)} .phrase:first-child .syllable"))
    == ["walked", "one-", "and-", "a-", "half"]
  tab.type("Your English", "11 ½")
  expect confirmed_words(tab) == ["e·lev·en"]
  expect tab.texts(css(".word .guess")) == ["½"]
}

test "a word with brackets or a stop inside it isn't parted by a pause, and gains no syllable" {
  tab = open_with_draft("Cold white {each("stream(s)", "Jr.'s")} in the hills")
  expect verdicts(tab) == ["1 missing"]
  tab.type("Your English", "Cold white (un)seen in the hills")
  expect verdicts(tab) == ["1 extra, 1 missing"]
  expect tab.texts(css(".word")) == ["cold", "white", "un·seen", "in", "the", "hills"]
}

test "“9%” has three syllables, which are marked as guesses" {
  tab = open_new_poem("Cold green stream, 9% of the moon")
  expect verdicts(tab) == ["2 extra"]
  tab.type("Your English", "Cold green stream, 9% moon")
  expect verdicts(tab) == ["Perfect fit"]
  expect guessed(tab) == "cold green stream, 9- per- cent moon"
}

test "a pause doesn't part a symbol from its word" {
  tab = open_new_poem("We lost 9% of it")
  expect verdicts(tab) == ["1 extra, 1 missing"]
  expect tab.texts(css("{candidate(1)} .phrase:nth-child(2) .syllable")).join(" ")
    == "9- per- cent of it"
}

test "a symbol that stands alone is a guessed word, unless it's a silent one" {
  tab = open_new_poem("Cold green stream, moon + in the hills")
  expect verdicts(tab) == ["1 extra"]
  expect tab.texts(css(".word .guess")).join(" ") == "cold green stream moon + in the hills"
  tab.type("Your English", "Cold green stream, moon * in the hills")
  expect verdicts(tab) == ["Perfect fit"]
}

test "a word with a symbol is corrected whole, and apart from the word without it" {
  tab = open_new_poem("$5 for a cold drink")
  tab.click("Correct “$5”")
  tab.type(syllables_field, "five-dol-lars")
  tab.click("Save")
  expect verdicts(tab) == ["Perfect fit"]
  expect cells_in(tab, candidate(1)) == "[five-][dol-][lars]|[for][a][cold][drink]"
  expect guessed(tab) == "for a cold drink"
  tab.type("Your English", "5")
  expect guessed(tab) == "5"
  tab.click("confirm it")
  tab.type("Your English", "5 5%")
  expect guessed(tab) == "5- per- cent"
}

test "a full stop parts two words only if a space follows it" {
  tab = open_new_poem("Here I wait.Then go to sea")
  expect tab.count(css(".word")) == 6 and verdicts(tab) == ["1 extra, 1 missing"]
  tab.type("Your English", "Here I wait. Then go to sea")
  expect tab.count(css(".word")) == 7 and verdicts(tab) == ["Perfect fit"]
}
