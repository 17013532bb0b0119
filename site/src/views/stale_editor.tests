// What the word editor does when another tab changes her words while it's open.
import test_tabs { BrowserTab, css, open_tab }
import ../pages { open_new_poem }

with test_tabs

const field = "Or type its syllables, with hyphens"

fn correct(tab: BrowserTab, word: Str, syllables: Str) {
  tab.click("Correct “{word}”")
  tab.type(field, syllables)
  tab.click("Save")
}

fn is_refused(tab: BrowserTab) -> Bool {
  tab.texts(css(".word-editor [role=alert]")).any(text => text.starts_with("Another tab"))
}

fn confirmed(tab: BrowserTab) -> List<Text> { tab.texts(css(".word.confirmed")) }

test "a guess isn't called hers, or saved over another tab's correction" {
  set_time_limit(2m)
  first = open_new_poem("sapphire moon")
  first.click("Correct “sapphire”")
  second = open_tab("/")
  correct(second, "sapphire", "sap-phi-er")
  expect first.value(field) == "sap-phire"
  expect not first.has_text(css(".word-editor"), "This is how you've set it.")
  first.click("Confirm")
  expect is_refused(first)
  first.type(field, "sapph-ire")
  first.click("Save")
  expect is_refused(first)
  first.click("Cancel")
  expect confirmed(first) == ["sap·phi·er"] and confirmed(second) == ["sap·phi·er"]

  first.click("Correct “sapphire”")
  expect first.value(field) == "sap-phi-er" and not is_refused(first)
  expect first.has_text(css(".word-editor"), "This is how you've set it.")
  first.type(field, "saf-fi-er")
  first.click("Save")
  expect confirmed(second) == ["saf·fi·er"]
}

test "another tab's correction to another word doesn't get in the way" {
  set_time_limit(2m)
  first = open_new_poem("sapphire moon")
  first.click("Correct “sapphire”")
  correct(open_tab("/"), "moon", "moo-n")
  for button in ["Confirm", "Your words"] { first.click(button) }
  expect first.texts(css("tbody tr > :first-child")) == ["moon", "sapphire"]
}
