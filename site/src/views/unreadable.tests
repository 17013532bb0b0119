import test_tabs { BrowserTab, css, open_tab, role }

with test_tabs

const cut_off = `{"poems":[{"id":1,"title":"진달래꽃","lines":[{"id":1,"draft":"When you go`

fn open_with_saved(key: Str, text: Str) -> BrowserTab {
  tab = open_tab("/")
  tab.store(:unsent, key, text)
  tab.reload()
  tab
}

test "unreadable work is offered as a file, through changes and reloads, until it's dismissed" {
  tab = open_with_saved("notebook", cut_off)
  tab.type("Your English", "Cold white stream")
  tab.reload()
  expect tab.has_text(role(:alert), "couldn't be read")
  tab.click("Download it")
  expect tab.downloads().map(file => file.text()) == [cut_off]
  tab.click("Dismiss")
  tab.reload()
  expect tab.count(role(:alert)) == 0 and tab.value("Your English") == "Cold white stream"
}
