// Breaks, joins, stops and awkward pauses, as the page shows them.
import test_tabs { BrowserTab, css, open_tab }
import ../pages { candidate, carry_to_laptop, cells_in, line, open_new_poem, verdicts, wordings }

with test_tabs

test "an awkward pause is shown where it falls, in words and to a screen reader" {
  set_time_limit(2m)
  rows: List<Text> = [
    "Deep in the mountains I wait",
    "Cold, green stream runs to the sea",
    "In the hills, I wait for you",
  ]
  tab = open_new_poem(rows.join("\n"))
  expect wordings(tab) == rows.reversed()
  expect verdicts(tab) == ["Perfect fit", "Perfect fit", "1 awkward pause"]
  expect tab.texts(css(".tally")) == ["3 wordings, 2 perfect"]
  expect cells_in(tab, candidate(2)) == "[cold,][green][stream]|[runs][to][the][sea]"
  expect tab.count(css(".awkward")) == 1
  tab.click("Keep “Deep in the mountains I wait”")
  tab.click(css(".aside .link"))
  for row in [candidate(3), line(1)] {
    expect cells_in(tab, row) == "[deep][in][the]|[moun-][tains][I][wait]"
    expect tab.texts(css("{row} .phrase:first-child .pause")) == ["awkward pause"]
    expect tab.name_of(css("{row} .pause")) == "Awkward pause"
  }

  expect tab.attribute("Line 1, cell 3", "aria-description") == "Either. the, then an awkward pause"
}

test "a spare break is shown after its word, and counts beside the alternatives" {
  set_time_limit(2m)
  tab = open_new_poem("Deep in the [^ / ] mountains [^ / ] I wait")
  expect wordings(tab) == [
    "Deep in the ^ mountains I wait",
    "Deep in the mountains I wait",
    "Deep in the ^ mountains ^ I wait",
    "Deep in the mountains ^ I wait",
  ]
  expect verdicts(tab) == ["Perfect fit", "1 awkward pause", "1 spare break", "2 extra, 2 missing"]
  expect tab.texts(css(".choice")) == ["^", "(nothing) 1", "^ 2", "(nothing)"]
  expect cells_in(tab, candidate(4)).contains("tains^]|[I]")
  tab.click("Keep “Deep in the ^ mountains ^ I wait”")
  tab.click(css(".aside .link"))
  for row in [candidate(3), line(1)] {
    expect cells_in(tab, row) == "[deep][in][the^]|[moun-][tains^ spare break][I][wait]"
    expect tab.texts(css("{row} .spare .syllable")) == ["tains^"]
  }

  expect tab.name_of(css(".candidates .spare")) == "Either: tains, then a spare break"
  expect tab.attribute("Line 1, cell 3", "aria-description") == "Either. the, then a break"
  expect tab.attribute("Line 1, cell 5", "aria-description") == "Either. tains, then a spare break"
}

test "the break that's left over is the one that fits no pause" {
  set_time_limit(2m)
  tab = open_new_poem("Tread softly on fallen blooms ^ as you go away")
  for _ in 0..5 { tab.click("Add a cell to line 1") }
  tab.click("Pause")
  tab.click("Line 1, cell 7")
  expect cells_in(tab, line(1))
    == "[tread][soft-][ly]|[on][fal-][len][blooms^]|[as][you][go][a-][way]"
  expect verdicts(tab) == ["Perfect fit"]
  tab.type("Your English", "Tread ^ softly ^ on fallen blooms ^ as you go away")
  expect cells_in(tab, line(1))
    == "[tread^ spare break][soft-][ly^]|[on][fal-][len][blooms^]|[as][you][go][a-][way]"
  expect verdicts(tab) == ["1 spare break"]
}

test "joined words show their joins, and are corrected one by one" {
  set_time_limit(2m)
  tab = open_new_poem("I~wait~for~you~in~the~hills")
  expect verdicts(tab) == ["3 extra, 3 missing"]
  expect tab.texts(css("{line(1)} .phrase:nth-child(2) .syllable")).join("")
    == "I~wait~for~you~in~the~hills"
  expect tab.texts(css(".word")) == ["i", "wait", "for", "you", "in", "the", "hills"]
  expect tab.attribute("Line 1, cell 4", "aria-description") == "Either. i (a guess), then a join"
}

test "the cells show no mark that counts for nothing, and several as one" {
  set_time_limit(2m)
  tab = open_new_poem("^ In the hills—^I wait for you ~")
  expect cells_in(tab, line(1)) == "[in][the][hills—^]|[I][wait][for][you]"
  tab.type("Your English", "Cold green moon~^light on the hills")
  expect cells_in(tab, line(1)) == "[cold][green][moon^]|[light][on][the][hills]"
}

test "a horizontal bar is a stop, as any dash is" {
  tab = open_new_poem("In the hills\u{2015}^I wait for you")
  expect cells_in(tab, line(1)) == "[in][the][hills\u{2015}^]|[I][wait][for][you]"
  expect verdicts(tab) == ["Perfect fit"]
}

test "a kept wording keeps its marks through a reload, an undo and a backup" {
  set_time_limit(2m)
  home = open_new_poem("Deep in the ^ mountains~I wait")
  home.click("Keep “Deep in the ^ mountains~I wait”")
  home.type("Your English", "")
  home.reload()
  expect_standing(home, "Perfect fit")
  home.click("Pause")
  home.click("Line 1, cell 3")
  expect_standing(home, "1 spare break")
  home.click("Undo")
  expect_standing(home, "Perfect fit")
  away = carry_to_laptop(home, "Untitled")
  expect_standing(away, "Perfect fit")
}

fn expect_standing(tab: BrowserTab, verdict: Str) {
  english = "Deep in the mountains I wait"
  expect tab.texts(css(".kept-apart .wording")) == ["Deep in the ^ mountains~I wait"]
  expect tab.texts(css(".verdict")) == [verdict, verdict]
  for button in ["Translation", "Copy the English", "Download"] { tab.click(button) }
  expect tab.texts(css(".english")) == [english] and tab.texts(css(".verdict")) == [verdict]
  expect tab.copied() == english and tab.downloads().last()?.text() == "Untitled\n\n{english}\n"
  tab.click("Grid")
}

test "the hint and the help explain the marks, and a long verdict fits a phone" {
  set_time_limit(2m)
  tab = open_tab("/")
  tab.resize(320, 740)
  tab.type("Your English", "")
  tab.paste("Your English", "the ^ the ^ {"the~".repeat(12)}the,,,,,,,,,,,,,,,,,,,,,~the")
  expect verdicts(tab) == ["3 clashes, 10 extra, 1 missing, 1 spare break"]
  expect tab.texts(css("#draft-hint code"))[2..] == ["^", "~"]
  for screen in ["Translation", "Grid"] {
    tab.click(screen)
    expect not tab.overflows_horizontally(css("html"))
  }

  tab.click("How it works")
  expect tab.is_visible("Where your English pauses")
}

test "a kept wording is known by where it breaks, however the break is typed" {
  set_time_limit(2m)
  tab = open_new_poem("Deep in the [^ / ] mountains I wait")
  tab.click("Keep “Deep in the ^ mountains I wait”")
  expect tab.texts(css(".kept .wording")) == ["Deep in the ^ mountains I wait"]
  tab.type("Your English", "Deep in the mountains I wait")
  expect tab.texts(css(".kept-apart .wording")) == ["Deep in the ^ mountains I wait"]
  tab.type("Your English", "Deep in the^mountains I wait ~")
  expect tab.texts(css(".kept .wording")) == ["Deep in the^mountains I wait ~"]
  tab.click("Keep “Deep in the^mountains I wait ~”")
  expect tab.count(css(".kept, .kept-mark")) == 0
}
