import test_tabs { css, open_tab }
import ./pages { cells_in, line, pattern_in }

with test_tabs

test "a first visit shows a sijo, with the closest wording in each line's cells" {
  tab = open_tab("/")
  expect tab.texts(css(".balance")) == ["3 + 4", "4 + 4", "3 + 4", "4 + 4", "3 + 5", "4 + 3"]
  expect pattern_in(tab, line(2)) == "SwSw|SwSo"
  expect cells_in(tab, line(2)) == "[why][so][proud-][ly]|[rush][a-][way][]"
  expect tab.texts(css("{line(2)} .verdict")) == ["Perfect fit"]
  expect cells_in(tab, line(4)) == "[turn-][ing][home-][ward]|[is nev-][er][ea-][sy]"
  expect tab.texts(css("{line(4)} .verdict")) == ["1 extra"]
}

test "the largest draft is ranked whole, on a sijo's full line" {
  tab = open_tab("/")
  tab.click("More for this line")
  tab.click("Start from a rhythm")
  tab.click("Sijo, an opening line")
  tab.type("Your English", "")
  tab.paste("Your English", largest_draft)
  expect tab.texts(css(".tally"))[0].starts_with("2,000 wordings")
  tab.paste("Your English", " [on / away]")
  expect tab.has_text(css(".problem"), "That makes more than 2,000 wordings.")
}

const largest_draft = "[Emerald / Jade-green / Clear blue / Silver / Cold] "
  + "[water / stream / river / brook / torrent] [among / deep in / down from / high in] "
  + "the [mountains / hills / valleys / peaks], "
  + "[do not boast / never brag / why be proud / say no more / sing no more] of running"
