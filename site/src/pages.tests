// What the page tests share.
import test_tabs { BrowserTab, css, open_tab }

// Reads a row of cells back as a pattern, such as "Sw|So".
pub fn pattern_in(tab: BrowserTab, row: Str) -> Text {
  var pattern = ""
  for phrase in 1..=tab.count(css("{row} .phrase")) {
    within = "{row} .phrase:nth-child({phrase})"
    for at in 1..=tab.count(css("{within} .cell")) {
      beat = tab.attribute(css("{within} .cell:nth-child({at})"), "data-beat") else "?"
      pattern.add(if beat == "strong" { "S" } else { beat[..1] })
    }

    if tab.count(css("{within} .pause")) == 1 { pattern.add("|") }
  }

  pattern
}

// Reads back what's written in a row's cells, with a bar for each pause.
pub fn cells_in(tab: BrowserTab, row: Str) -> Text {
  phrases = List.filled_by(tab.count(css("{row} .phrase")), phrase => {
    cells = tab.texts(css("{row} .phrase:nth-child({phrase + 1}) .cell"))
    cells.map(cell => "[{cell.words().list().join(" ")}]").join("")
  })

  phrases.join("|")
}

pub fn line(number: Int) -> Text { ".line[data-line='{number}']" }

pub fn candidate(rank: Int) -> Text { ".candidates > li:nth-child({rank})" }

// Gives the first line, whose rhythm is "SeS|SwwS", another draft.
pub fn open_with_draft(draft: Str) -> BrowserTab {
  tab = open_tab("/")
  tab.type("Your English", draft)
  tab
}

// Begins a poem with no original, whose line has 3 + 4 either cells.
pub fn open_new_poem(draft: Str) -> BrowserTab {
  tab = open_tab("/")
  for button in ["Poems", "New poem…", "Begin"] { tab.click(button) }
  tab.type("Your English", draft)
  tab
}

pub fn choose(tab: BrowserTab, item: Str) {
  tab.click("Poems")
  tab.click(item)
}

pub fn restore(tab: BrowserTab, contents: [u8]) {
  tab.add_file("backup.json", "application/json", contents)
  tab.type(css("input[type=file]"), "backup.json")
}

pub fn wordings(tab: BrowserTab) -> List<Text> { tab.texts(css(".candidates .wording")) }
pub fn verdicts(tab: BrowserTab) -> List<Text> { tab.texts(css(".candidates .verdict")) }
