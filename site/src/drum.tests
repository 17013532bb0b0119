import test_tabs { BrowserTab, css, open_tab, wait }

with test_tabs

fn lit(tab: BrowserTab) -> Text { tab.texts(css(".sounding")).join(" ") }

test "each cell lights up in its turn, and none does in the pause" {
  tab = open_tab("/")
  tab.click("Hear the rhythm of line 3")
  wait(150ms)
  var seen = List<Text>()
  for _ in 0..9 {
    seen.push(lit(tab))
    wait(310ms)
  }

  expect seen.join(",") == "once,you,reach,,the,o-,pen,sea,"
}

test "one thing plays at a time, and a second press stops it" {
  tab = open_tab("/")
  tab.click("Hear the rhythm of line 3")
  tab.click("Hear “Clear blue stream deep in the hills,”")
  expect lit(tab) == "clear"
  tab.click("Hear “Clear blue stream deep in the hills,”")
  wait(400ms)
  expect lit(tab) == ""
}
