import test_tabs { css, open_tab }
import ../pages {
  candidate, cells_in, choose_for_line, line, open_new_poem, open_with_draft, pattern_in, verdicts,
  wordings,
}

with test_tabs

test "wordings are ranked, and each flaw shows in its cell" {
  tab = open_with_draft("Cold white stream [hidden / the / / high] in the hills")
  expect wordings(tab).map(text => Text(text.trim_prefix("Cold white stream ")))
    == ["high in the hills", "the in the hills", "hidden in the hills", "in the hills"]
  expect verdicts(tab) == ["Perfect fit", "1 clash", "1 extra", "1 missing"]
  expect tab.texts(css(".tally")) == ["4 wordings, 1 perfect"]
  expect cells_in(tab, candidate(1)) == "[cold][white][stream]|[high][in][the][hills]"
  expect cells_in(tab, candidate(2)) == "[cold][white][stream]|[the too weak][in][the][hills]"
  expect cells_in(tab, candidate(3)) == "[cold][white][stream]|[hid-][den][in][the hills]"
  expect tab.texts(css("{candidate(3)} .extra")) == ["the"]
  expect cells_in(tab, candidate(4)) == "[cold][white][stream]|[in][the][missing][hills]"
  expect cells_in(tab, line(1)) == cells_in(tab, candidate(1))
}

test "a comma outside the brackets stays when a phrase is left out, and one inside goes with it" {
  tab = open_new_poem("Cold stream, [so cold / ], runs on to the sea")
  expect (wordings(tab)[0], verdicts(tab)[0]) == ("Cold stream,, runs on to the sea", "Perfect fit")
  tab.type("Your English", "Cold stream, [so cold, / ] runs on")
  expect wordings(tab) == ["Cold stream, so cold, runs on", "Cold stream, runs on"]
}

test "a kept wording stands in the poem, even after the draft has changed" {
  set_time_limit(2m)
  tab = open_with_draft("Cold white stream [high / ] in the hills")
  tab.click("Keep “Cold white stream in the hills”")
  expect tab.texts(css("{line(1)} .verdict")) == ["1 missing"]
  expect tab.count(css("{line(1)} .kept-mark")) == 1 and tab.count(css(".kept-apart")) == 0
  tab.type("Your English", "Cold white stream high in the hills")
  tab.reload()
  expect tab.texts(css(".kept-apart .wording")) == ["Cold white stream in the hills"]
  expect tab.texts(css("{line(1)} .verdict")) == ["1 missing"]
  tab.click("Keep “Cold white stream in the hills”")
  expect tab.texts(css("{line(1)} .verdict")) == ["Perfect fit"]
}

test "a long ranking is shown a piece at a time, and counted whole" {
  tab = open_tab("/")
  expect tab.texts(css(".tally")) == ["24 wordings, 2 perfect"]
  expect wordings(tab).size == 8
  tab.click("Show more")
  expect wordings(tab).size == 24 and not tab.is_visible("Show more")
}

test "the ranking says what each flaw counts" {
  expect open_tab("/").texts(css(".candidates + footer .hint")) == [
    "A clash or an awkward pause counts 1 against a wording. "
      + "An extra or a missing syllable, or a spare break, counts 2.",
  ]
}

test "a draft that can't be read gets advice, and no verdict" {
  tab = open_with_draft("moon / sun")
  expect tab.is_visible("Put alternatives in brackets, as in [moon / moonlight].")
  expect wordings(tab).is_empty() and tab.count(css("{line(1)} .verdict")) == 0
  expect tab.has_text(css(line(1)), "Check the English")
}

test "an empty line is never a perfect fit, even where every cell is optional" {
  tab = open_with_draft("…")
  tab.focus("Line 1, cell 1")
  for _ in 0..7 { tab.press("o") }
  expect tab.count(css("{line(1)} [data-beat=optional]")) == 7
  expect tab.count(css("{line(1)} .verdict")) == 0 and tab.count(css(".blank")) == 1
}

test "holding an alternative sifts the ranking, and says what each of the others would cost" {
  set_time_limit(2m)
  tab = open_with_draft("Cold white [stream / water] [high / the] in the hills")
  expect tab.texts(css(".choice")) == ["stream", "water 2", "high", "the 1"]
  tab.click("Hold water")
  expect verdicts(tab) == ["1 extra", "1 clash, 1 extra"]
  expect tab.texts(css(".tally")) == ["2 of 4 wordings, 0 perfect"]
  expect tab.texts(css(".choice")) == ["stream", "water 2", "high 2", "the 3"]
  tab.click("Hold the")
  tab.click("Hold stream")
  expect wordings(tab) == ["Cold white stream the in the hills"]
  tab.click("Hold the")
  expect verdicts(tab) == ["Perfect fit", "1 clash"]
}

test "what's held is let go when the draft changes" {
  tab = open_with_draft("[stream / water]")
  tab.click("Hold water")
  tab.type("Your English", "[stream / river / brook]")
  expect wordings(tab).size == 3
}

test "an alternative that would leave the line empty can't be held" {
  expect open_with_draft("[stream / ]").is_disabled("Hold (nothing)")
}

test "the colors and the type agree with the words, in the ranking and in the poem" {
  tab = open_with_draft("Cold white stream [high / the / ] in the hills")
  expect tab.texts(css(".candidates .verdict.perfect")) == ["Perfect fit"]
  expect tab.texts(css(".candidates .clash .syllable")) == ["the"]
  expect tab.texts(css(".candidates .gap")) == ["missing"]
  expect tab.texts(css("{candidate(1)} [data-stress=strong]")).join(" ")
    == "cold white stream high hills"
  expect tab.texts(css("{candidate(1)} [data-stress=either]")) == ["in"]
  expect pattern_in(tab, candidate(3)) == "SeS|SwwS"
  tab.click("Keep “Cold white stream in the hills”")
  expect tab.texts(css(".line .gap")) == ["missing"]
}

test "only a perfect fit gets a tick, and only its alternatives are said to lead to one" {
  tab = open_with_draft("Cold white stream [high / the] in the hills")
  expect tab.count(css("{candidate(1)} .verdict svg")) == 1
  expect tab.count(css("{candidate(2)} .verdict svg")) == 0
  expect tab.attribute("Hold high", "data-tip") == "This can be part of a perfect fit"
  expect tab.attribute("Hold the", "data-tip") == "At best, 1 counts against a wording with this"
}

test "a screen reader is told each flaw in its cell" {
  tab = open_with_draft("Cold white stream [the / hidden / ] in the hills")
  tab.click("confirm all 7")
  expect tab.name_of(css(".candidates .clash")) == "Strong: the, too weak"
  expect tab.name_of(css(".candidates .cell:has(.extra)")) == "Strong: extra the, hills"
  expect tab.name_of(css(".candidates .gap")) == "Weak: missing"
}

test "the largest draft is ranked whole, on a sijo's full line" {
  tab = open_tab("/")
  choose_for_line(tab, "Start from a rhythm")
  tab.click("Sijo, an opening line")
  tab.type("Your English", "")
  tab.paste("Your English", largest_draft)
  expect tab.texts(css(".tally"))[0].starts_with("2,000 wordings")
  tab.paste("Your English", " [on / away]")
  expect tab.has_text(css(".problem"), "That makes more than 2,000 wordings.")
}

const largest_draft = "[Emerald / Jade-green / Clear blue / Silver / Cold] "
  + "[water / stream / river / brook / torrent] [among / deep in / down from / high in] "
  + "the [mountains / hills / valleys / peaks], "
  + "[do not boast / never brag / why be proud / say no more / sing no more] of running"
