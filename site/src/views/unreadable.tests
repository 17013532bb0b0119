import random
import test_tabs { BrowserTab, css, open_tab, role, wait }

with test_tabs

const cut_off = `{"poems":[{"id":1,"title":"진달래꽃","lines":[{"id":1,"draft":"When you go`

fn open_with_saved(key: Str, text: Str) -> BrowserTab {
  tab = open_tab("/")
  tab.store(:unsent, key, text)
  tab.reload()
  tab
}

test "saved work that can't be read is reported" {
  tab = open_tab("/")
  expect tab.count(role(:alert)) == 0
  tab.store(:unsent, "notebook", `{"poems":[]}`)
  tab.reload()
  expect tab.has_text(role(:alert), "couldn't be read") and tab.count(css(".line")) == 6
}

test "unreadable work is offered as a file, through changes and reloads, until it's dismissed" {
  set_time_limit(2m)
  tab = open_with_saved("notebook", cut_off)
  tab.type("Your English", "Cold white stream")
  tab.reload()
  expect tab.has_text(role(:alert), "couldn't be read")
  tab.click("Download it")
  expect tab.downloads().map(file => file.text()) == [cut_off]
  tab.click("Dismiss")
  tab.reload()
  expect tab.count(role(:alert)) == 0 and tab.value("Your English") == "Cold white stream"
}

test "unreadable work that was set aside before the page opened is offered" {
  expect offered(open_with_saved("notebook.unread", cut_off)) == [cut_off]
}

test "unreadable work is offered, and can be dismissed, even when storage is full" {
  tab = open_with_saved("notebook", cut_off)
  tab.set_storage_full(true)
  tab.type("Your English", "Cold white stream")
  expect offered(tab) == [cut_off]
  tab.click(button_in(1, "Dismiss"))
  expect offered(tab).is_empty() and tab.value("Your English") == "Cold white stream"
  tab.reload()
  expect offered(tab).is_empty()
}

fn button_in(warning: Int, label: Str) -> Text {
  css(".unreadable:nth-child({warning}) button", text: label)
}

// What's in the file that each warning offers.
fn offered(tab: BrowserTab) -> List<Text> {
  before = tab.downloads().size
  for warning in 1..=tab.count(css(".unreadable")) { tab.click(button_in(warning, "Download it")) }
  wait(2s)
  tab.downloads()[before..].map(file => file.text())
}

const damaged: List<Text> = [cut_off, `{"poems":[]}`, "", "\u{feff} two\r\nrows\t\u{0}🌙\n"]

// A tab that's frozen doesn't hear of damage, and meets it at its next save.
type Step = damage | damage_unheard | retype | undo | reload | dismiss

test "each unreadable text is offered in every tab, exactly, until it's dismissed in one" {
  set_time_limit(3m)
  tabs = [open_tab("/"), open_tab("/")]
  var rng = random.new(11), steps = Step.all.map(step => step)
  var expected = Set<Text>(), is_damaged = false
  for _ in 0..6 {
    rng.shuffle(edit steps)
    for step in steps {
      tab = tabs[rng.below(2)]
      match step {
        // The page can't keep a text that something else writes over.
        :damage | :damage_unheard => if not is_damaged {
          text = damaged[rng.below(damaged.size)]
          tab.store(:unsent, "notebook", text, is_heard: step is :damage)
          if step is :damage_unheard { tab.paste("Your English", " on") }
          expected.add(text)
        }
        :retype => tab.paste("Your English", " so")
        :undo => if not tab.is_disabled("Undo") { tab.click("Undo") }
        :reload => tab.reload()
        :dismiss => if offered(tab).first() is some(text) {
          draft = tab.value("Your English")
          tab.click(button_in(1, "Dismiss"))
          expected.swap_remove(text)
          expect tab.value("Your English") == draft
        }
      }

      is_damaged = tab.stored(:unsent, "notebook") is some(saved) and damaged.has(saved)
      for open in tabs { expect offered(open).sorted() == expected.keys().sorted() }
    }
  }
}
