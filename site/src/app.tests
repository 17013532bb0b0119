import test_tabs { css, open_tab }
import ./pages { cells_in, line, pattern_in }

with test_tabs

test "a first visit shows a sijo, with the closest wording in each line's cells" {
  tab = open_tab("/")
  expect tab.texts(css(".balance")) == ["3 + 4", "4 + 4", "3 + 4", "4 + 4", "3 + 5", "4 + 3"]
  expect pattern_in(tab, line(2)) == "SwSw|SwSo"
  expect cells_in(tab, line(2)) == "[why][so][proud-][ly]|[rush][a-][way][]"
  expect tab.texts(css("{line(2)} .verdict")) == ["Perfect fit"]
  expect cells_in(tab, line(4)) == "[turn-][ing][home-][ward]|[is nev-][er][ea-][sy]"
  expect tab.texts(css("{line(4)} .verdict")) == ["1 extra"]
}
