// What the page tests share.
import json
import test_tabs { BrowserTab, css, open_tab }
import ./rules/example
import ./rules/notebook { Notebook, Place }

// Reads a row of cells back as a pattern, such as "Sw|So".
pub fn pattern_in(tab: BrowserTab, row: Str) -> Text {
  var pattern = ""
  for phrase in 1..=tab.count(css("{row} .phrase")) {
    within = "{row} .phrase:nth-child({phrase})"
    for at in 1..=tab.count(css("{within} .cell")) {
      beat = tab.attribute(css("{within} .cell:nth-child({at})"), "data-beat") else "?"
      pattern.add(if beat == "strong" { "S" } else { beat[..1] })
    }

    if tab.count(css("{within} .pause")) == 1 { pattern.add("|") }
  }

  pattern
}

// Reads back what's written in a row's cells, with a bar for each pause.
pub fn cells_in(tab: BrowserTab, row: Str) -> Text {
  phrases = List.filled_by(tab.count(css("{row} .phrase")), phrase => {
    cells = tab.texts(css("{row} .phrase:nth-child({phrase + 1}) .cell"))
    cells.map(cell => "[{cell.words().list().join(" ")}]").join("")
  })

  phrases.join("|")
}

pub fn line(number: Int) -> Text { ".line[data-line='{number}']" }

pub fn candidate(rank: Int) -> Text { ".candidates > li:nth-child({rank})" }

pub fn wordings(tab: BrowserTab) -> List<Text> { tab.texts(css(".candidates .wording")) }
pub fn verdicts(tab: BrowserTab) -> List<Text> { tab.texts(css(".candidates .verdict")) }

// The dotted syllables of the first line, and those of the closest wording.
pub fn dotted(tab: BrowserTab) -> Text { tab.texts(css("{line(1)} .guess")).join(" ") }

pub fn guessed(tab: BrowserTab) -> Text {
  tab.texts(css("{candidate(1)} .syllable.guess")).join(" ")
}

pub fn confirmed_words(tab: BrowserTab) -> List<Text> { tab.texts(css(".word.confirmed")) }

// Gives the first line, whose rhythm is "SeS|SwwS", another draft.
pub fn open_with_draft(draft: Str) -> BrowserTab {
  tab = open_tab("/")
  tab.type("Your English", draft)
  tab
}

// Begins a poem with no original, whose line has 3 + 4 either cells.
pub fn open_new_poem(draft: Str) -> BrowserTab {
  tab = open_tab("/")
  for button in ["Poems", "New poem…", "Begin"] { tab.click(button) }
  tab.type("Your English", draft)
  tab
}

// Opens the word editor on a guess that leaves the first line a syllable short.
pub fn open_editor_on_fire() -> BrowserTab {
  tab = open_with_draft("Cold white stream, fire and smoke")
  tab.click("Correct “fire”")
  tab
}

// Opens the page at the second line of the second poem.
pub fn open_two_poems() -> BrowserTab {
  var poems = example.first_notebook()
  poems.add_poem("Azaleas", "나 보기가\n가실 때에는")
  tab = open_tab("/")
  save_elsewhere(tab, poems)
  tab.store(:local, "place", json.encode(Place { poem: 2, line: 2 }))
  tab.reload()
  tab
}

pub fn choose_from_poems(tab: BrowserTab, item: Str) {
  tab.click("Poems")
  tab.click(item)
}

pub fn choose_for_line(tab: BrowserTab, item: Str) {
  tab.click("More for this line")
  tab.click(item)
}

pub fn titles(tab: BrowserTab) -> List<Text> {
  tab.click("Poems")
  found = tab.texts(css("[role=menuitemradio]"))
  tab.press("escape")
  found
}

pub fn begin_azaleas(tab: BrowserTab) {
  choose_from_poems(tab, "New poem…")
  tab.type("Its title", "Azaleas")
  tab.type("The original, if you have it", "나 보기가 / 역겨워\n\n가실 때에는")
  tab.click("Begin")
}

pub const syllables_field = "Or type its syllables, with hyphens"

pub fn stresses_in_editor(tab: BrowserTab) -> List<Text> {
  tab.texts(css(".stress[aria-pressed=true]"))
}

// The word has to be in the selected line. Its stresses stay where they were.
pub fn correct(tab: BrowserTab, word: Str, syllables: Str) {
  tab.click("Correct “{word}”")
  tab.type(syllables_field, syllables)
  tab.click("Save")
}

// Reads back Your words, and returns to the grid.
pub fn her_words(tab: BrowserTab) -> List<Text> {
  tab.click("Your words")
  found = tab.texts(css("tbody tr > :first-child"))
  tab.click("Grid")
  found
}

pub fn saved(tab: BrowserTab) -> Notebook {
  json.decode<Notebook>(tab.stored(:unsent, "notebook") else panic("nothing is saved"))
}

// Saves a notebook as another tab would. A tab that's frozen doesn't hear of it.
pub fn save_elsewhere(tab: BrowserTab, notebook: Notebook, is_heard: Bool = true) {
  tab.store(:unsent, "notebook", json.encode(notebook), is_heard: is_heard)
}

// This and `restore` leave the dialog open.
pub fn download_backup(tab: BrowserTab) -> List<u8> {
  choose_from_poems(tab, "Back up or restore…")
  tab.click("Download a backup")
  tab.downloads().last()?.body else panic("nothing was downloaded")
}

// Opens the dialog, unless it's open already.
pub fn restore(tab: BrowserTab, backup: [u8]) {
  if not tab.is_visible("Download a backup") { choose_from_poems(tab, "Back up or restore…") }
  tab.add_file("backup.json", "application/json", backup)
  tab.type(css("input[type=file]"), "backup.json")
}

// Restores a backup in a browser that has never seen the page, and opens one of its poems there.
pub fn carry_to_laptop(home: BrowserTab, title: Str) -> BrowserTab {
  backup = download_backup(home)
  laptop = open_tab("/", browser: "laptop")
  restore(laptop, backup)
  laptop.click("Close")
  choose_from_poems(laptop, title)
  laptop
}
