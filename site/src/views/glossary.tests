import test_tabs { css, open_tab }

with test_tabs

test "her words are listed beside the page's guesses, and can be forgotten" {
  tab = open_tab("/")
  tab.click("Your words")
  expect tab.is_visible("Words that you correct or confirm will be listed here.")
  tab.click("Grid")
  tab.click("Correct “water”")
  tab.click("Confirm")
  tab.click("Correct “emerald”")
  tab.click("Join er and ald")
  tab.click("Save")
  tab.click("Your words")
  expect tab.texts(css("tbody tr > :not(:last-child)")).join(", ")
    == "emerald, em·erald, em·er·ald, 2, water, wa·ter, The same, 2"
  expect tab.texts(css("tbody .guess")) == ["em·er·ald"]
  tab.click("Forget “emerald”")
  tab.click("Grid")
  expect tab.texts(css(".word .guess"))[0] == "em·er·ald"
}
