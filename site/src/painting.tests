import test_tabs { BrowserTab, css, open_blank_tab, open_tab }
import ./pages { cells_in, line, open_new_poem, pattern_in }

with test_tabs

fn cell(number: Int) -> Text { "Line 3, cell {number}" }

fn third_line(tab: BrowserTab) -> Text { pattern_in(tab, line(3)) }

test "painting a cell refits the line, and shows the clash in that cell" {
  tab = open_tab("/")
  tab.click("Weak")
  tab.click(cell(3))
  expect third_line(tab) == "Sww|wSwS"
  expect cells_in(tab, line(3)) == "[once][you][reach too strong]|[the][o-][pen][sea]"
  expect tab.texts(css("{line(3)} .clash .syllable")) == ["reach"]
  expect tab.texts(css("{line(3)} .verdict")) == ["1 clash"]
  tab.reload()
  expect third_line(tab) == "Sww|wSwS"
}

test "a stroke paints every cell that it passes, and is undone as one" {
  tab = open_tab("/")
  tab.click("Either")
  tab.drag(cell(6), cell(2))
  expect third_line(tab) == "See|eeeS"
  tab.drag(cell(7), cell(6))
  tab.click("Undo")
  expect third_line(tab) == "See|eeeS"
  tab.press("ctrl+z")
  expect third_line(tab) == "SwS|wSwS" and tab.is_disabled("Undo")
  tab.click("Redo")
  expect third_line(tab) == "See|eeeS"
}

test "a stroke stays in its line, and ends when it's let go anywhere" {
  tab = open_tab("/")
  tab.click("Optional")
  tab.drag(cell(1), "Line 4, cell 1")
  tab.hover(cell(5))
  expect third_line(tab) == "owS|wSwS"
  expect pattern_in(tab, line(4)) == "SwSw|SwSw"
}

test "a stroke shows as it goes, and the line is refitted only when it's let go" {
  tab = open_tab("/")
  tab.click("Weak")
  tab.hover(cell(3))
  tab.pointer_down()
  tab.hover(cell(5))
  expect third_line(tab) == "Sww|wwwS"
  expect tab.texts(css("{line(3)} .verdict")) == ["Perfect fit"]
  tab.pointer_up()
  expect tab.texts(css("{line(3)} .verdict")) == ["2 clashes"]
}

test "a finger paints with a tap, and not when it scrolls" {
  tab = open_blank_tab()
  tab.add_touch_screen()
  tab.visit("/")
  tab.finger_down(cell(2), 5.0, 5.0)
  tab.cancel_touch()
  expect third_line(tab) == "SwS|wSwS"
  tab.tap(cell(2))
  expect third_line(tab) == "SSS|wSwS"
}

test "a wording stops fitting when a pause is moved into one of its words" {
  tab = open_tab("/")
  tab.click("Pause")
  tab.click(cell(3))
  tab.click(cell(5))
  expect third_line(tab) == "SwSwS|wS"

  // "The open sea" has the right stresses, but the pause would now fall inside "open".
  expect cells_in(tab, line(3)) == "[once][you][reach][the][wide]|[o- too strong][cean too weak]"
}

test "cells can be added and erased" {
  tab = open_tab("/")
  tab.click("Add")
  tab.click(cell(3))
  tab.click("Add a cell to line 3")
  tab.click("Erase")
  tab.click(cell(1))
  expect third_line(tab) == "wSe|wSwSe"
  expect tab.texts(css("{line(3)} .balance")) == ["3 + 5"]
}

test "a line takes no more than 32 cells, and trying to add another is no step for Undo" {
  set_time_limit(2m)
  tab = open_new_poem("")
  for _ in 0..25 { tab.click("Add a cell to line 1") }
  expect tab.texts(css(".balance")) == ["3 + 29"] and tab.is_disabled("Add a cell to line 1")
  tab.click("Add")
  tab.click("Line 1, cell 2")
  expect tab.texts(css(".balance")) == ["3 + 29"]
  tab.click("Undo")
  expect tab.texts(css(".balance")) == ["3 + 28"]
}

test "a rhythm can be typed" {
  tab = open_tab("/")
  tab.focus("Line 2, cell 1")
  for key in "down o e p w left + s delete".words() { tab.press(key) }
  expect third_line(tab) == "oe|wS|SwS"
  expect tab.is_focused(cell(5))
}

test "the keys keep the focus when the last cell is erased" {
  tab = open_tab("/")
  tab.focus(cell(7))
  for _ in 0..9 { tab.press("delete") }
  expect third_line(tab) == "S|" and tab.is_focused(cell(1))
}

test "Enter uses the tool on the cell that has the focus" {
  tab = open_tab("/")
  tab.press_in(cell(2), "enter")
  expect third_line(tab) == "SSS|wSwS"
}
