import test_tabs { css, open_tab }
import ../pages { open_new_poem, open_with_draft }

with test_tabs

const english = """
  Emerald stream among the hills,
  why so proudly rush away?

  turning homeward is never easy.
  Bright moonlight fills the empty hills;
  why not linger here and rest?
  """

test "the translation has each line's kept wording, or else its closest" {
  tab = open_tab("/")
  tab.click("Keep “Emerald stream among the hills,”")
  tab.click("Work on line 3")
  tab.type("Your English", "")
  tab.click("Translation")
  expect tab.texts(css(".english")).join("\n") == english.replace("\n\n", "\nNot translated yet\n")
  expect tab.texts(css(".verdict"))
    == ["1 extra", "Perfect fit", "1 extra", "Perfect fit", "Perfect fit"]
  expect tab.count(css(".english.unsettled")) == 5
  expect tab.is_visible("You've kept 1 of 6 lines. The gray ones show their closest wording.")
  tab.click("Copy the English")
  expect tab.copied() == english
  tab.click("Download")
  expect tab.downloads()[0].text() == "Green Stream, by Hwang Jini\n\n{english}\n"
}

test "a correction decides which wording is shown, copied and downloaded" {
  set_time_limit(2m)
  tab = open_with_draft("Cold white stream, [the fog / fire] and smoke")
  tab.click("Translation")
  expect tab.texts(css(".english"))[0] == "Cold white stream, the fog and smoke"
  expect tab.texts(css(".judgment"))[0] == "7 guesses 2 clashes"
  tab.click("Grid")
  tab.click("Correct “fire”")
  tab.click("Cut syllable 1 after letter 2")
  tab.click("Save")
  tab.click("Translation")
  expect tab.texts(css(".english"))[0] == "Cold white stream, fire and smoke"
  expect tab.texts(css(".judgment"))[0] == "5 guesses Perfect fit"
  tab.click("Copy the English")
  expect tab.copied()?.lines()[0] == "Cold white stream, fire and smoke"
  tab.click("Download")
  expect tab.downloads()[0].text().lines()[2] == "Cold white stream, fire and smoke"
}

test "a kept wording is judged with a later correction, even once the draft has dropped it" {
  set_time_limit(2m)
  tab = open_with_draft("Cold white stream, fire and smoke")
  tab.click("Keep “Cold white stream, fire and smoke”")
  tab.type("Your English", "Cold white stream high in the hills")
  tab.click("Correct “fire”")
  tab.click("Cut syllable 1 after letter 2")
  tab.click("Save")
  tab.click("Translation")
  expect tab.texts(css(".english"))[0] == "Cold white stream, fire and smoke"
  expect tab.texts(css(".judgment"))[0] == "5 guesses Perfect fit"
}

test "a click on a line goes back to work on it" {
  tab = open_tab("/")
  tab.click("Translation")
  tab.click("turning homeward is never easy.")
  expect tab.is_visible("Line 4")
}

test "each line faces its own original, over its own rhythm" {
  tab = open_tab("/")
  tab.click("Translation")

  // Which of these is shown depends on whether the machine has a Korean font.
  expect tab.texts(css(".facing-original"))[2] is "일도 / 창해하면" | "il·do / chang·hae·ha·myeon"
  expect tab.count(css(".beads [data-beat=optional]")) == 1
  expect tab.count(css(".verses > li:nth-child(2) .beads [data-beat=strong]")) == 4
}

test "a line with a stray bracket isn't passed off as untranslated" {
  tab = open_with_draft("Cold white stream [high / deep]] in the hills")
  tab.click("Translation")
  expect tab.texts(css(".english"))[0] == "Check the English"
  expect tab.texts(css(".translation footer .problem"))
    == ["A copy or a download will leave line 1 blank."]
}

test "the translation, a copy and a download have no breaks or joins" {
  (typed, expected) = each(
    ("^ In the hills—^I wait for you ~", "In the hills—I wait for you"),
    ("Cold green moon~^light on the hills", "Cold green moon light on the hills"),
  )

  tab = open_new_poem(typed)
  expect tab.texts(css(".wording")) == [typed]
  tab.click("Translation")
  expect tab.texts(css(".english")) == [expected] and tab.texts(css(".verdict")) == ["Perfect fit"]
  tab.click("Copy the English")
  expect tab.copied() == expected
  tab.click("Download")
  expect tab.downloads()[0].text() == "Untitled\n\n{expected}\n"
}
