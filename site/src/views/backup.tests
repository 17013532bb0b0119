// Making a backup, and restoring one.
import json
import test_tabs { BrowserTab, css, open_tab }
import ../pages {
  begin_azaleas, choose_from_poems, confirmed_words, download_backup, line, restore, save_elsewhere,
  saved, titles,
}
import ../rules/example
import ../rules/notebook { Notebook }
import ../rules/sounds { from_notation }

with test_tabs

test "a backup adds what another browser lacks, once, and leaves its corrections alone" {
  set_time_limit(2m)
  home = open_tab("/")
  home.click("confirm all 12")
  begin_azaleas(home)
  backup = download_backup(home)

  away = open_tab("/", browser: "laptop")
  away.click("Correct “emerald”")
  away.click("Join er and ald")
  away.click("Save")
  restore(away, backup)
  expect away.is_visible("Added 1 poem and 11 words.")
  restore(away, backup)
  expect away.is_visible("Added 0 poems and 0 words.")
  restore(away, backup[..100])
  expect away.is_visible("That file isn't a backup from this page, so nothing has changed.")
  away.click("Close")
  expect titles(away) == ["Green Stream, by Hwang Jini", "Azaleas"]
  expect away.texts(css(".word"))[0] == "em·erald"
}

fn listed_words(tab: BrowserTab) -> List<Text> {
  tab.texts(css(".differences tbody td:first-child"))
}

// She has confirmed the first line's words in both places, and corrected two of them at home.
fn restore_on_laptop() -> (BrowserTab, List<u8>) {
  home = open_tab("/")
  for button in ["confirm all 12", "Correct “emerald”", "Join er and ald", "Save"] {
    home.click(button)
  }

  for button in ["Correct “deep”", "Syllable 1: Unstressed", "Save"] { home.click(button) }
  backup = download_backup(home)

  laptop = open_tab("/", browser: "laptop")
  laptop.click("confirm all 12")
  restore(laptop, backup)
  (laptop, backup)
}

test "a restore lists the words that differ, and one click takes the backup's reading until Undo" {
  set_time_limit(2m)
  (tab, _) = restore_on_laptop()
  expect listed_words(tab) == ["deep", "emerald"]
  expect tab.texts(css(".differences .sounded-out")) == ["deep", "deep", "em·er·ald", "em·erald"]
  expect tab.texts(css(".differences .stresses"))
    == ["stressed", "unstressed", "stressed, unstressed, either way", "stressed, either way"]
  expect tab.texts(css(".word"))[0] == "em·er·ald" and tab.is_visible("Added 0 poems and 0 words.")
  tab.click("Take the backup's “emerald”")
  expect tab.texts(css(".differences tbody button")) == ["Take the backup's", "Taken"]
  tab.click("Close")
  expect tab.texts(css(".word [data-stress=strong]")).has("deep")
  expect tab.texts(css("{line(1)} .syllable"))[..3] == ["em-", "erald", "stream"]
  tab.click("Undo")
  expect tab.texts(css(".word"))[0] == "em·er·ald"
}

test "a reading that has been taken isn't listed by the next restore" {
  set_time_limit(2m)
  (tab, backup) = restore_on_laptop()
  tab.click("Take the backup's “emerald”")
  tab.click("Close")
  choose_from_poems(tab, "Back up or restore…")
  expect listed_words(tab).is_empty()
  restore(tab, backup)
  expect listed_words(tab) == ["deep"]
  restore(tab, backup[..100])
  expect listed_words(tab).is_empty()
}

test "a restore's list keeps up with her reading, if another tab changes it" {
  set_time_limit(2m)
  (tab, _) = restore_on_laptop()
  other = open_tab("/", browser: "laptop")
  for button in ["Correct “deep”", "Syllable 1: Either way", "Save"] { other.click(button) }
  for button in ["Correct “emerald”", "Go back to the guess"] { other.click(button) }
  expect tab.texts(css(".differences .stresses"))[..2] == ["either way", "unstressed"]
  expect tab.texts(css(".differences .guess")) == ["em·er·ald"]
  tab.click("Take the backup's “emerald”")
  expect confirmed_words(other)[0] == "em·erald"
  expect other.texts(css(".word [data-stress=either]")).has("deep")
}

// Two readings can differ in their stress, in their number of syllables, or just in where they're
// cut.
const readings: List<Text?> = [none, "RI-ver", "ri-VER", "RI-~ver", "RIV-er", "RIVER"]

fn notebook_saying(words: [(Text, Text?)]) -> Notebook {
  var notebook = example.first_notebook()
  for (word, reading) in words {
    if reading is some(notation) { notebook.lexicon.correct(word, from_notation(notation)) }
  }

  notebook
}

// There's a word for each pair of readings, the one here and the one in the backup.
test "a restore lists just the words that differ, and changes just those that she takes" {
  pairs = readings.flat_map(here => readings.map(there => (here, there)))
  words = List.filled_by(pairs.size, at => ("word{at.zero_pad(2)}", pairs[at].0, pairs[at].1))
  differing = words
    .filter(((_, here, there)) => here is not none and there is not none and here != there)
    .map(((word, _, _)) => word)
  tab = open_tab("/")
  save_elsewhere(tab, notebook_saying(words.map(((word, here, _)) => (word, here))))
  restore(tab, json.encode(notebook_saying(words.map(((word, _, there)) => (word, there)))))
  expect differing.size == 20 and listed_words(tab) == differing

  taken = differing[..each(0, 7)]
  for word in taken { tab.double_click("Take the backup's “{word}”") }
  tab.click("Close")
  expect saved(tab) == notebook_saying(words.map(((word, here, there)) => {
    (word, if here is none or taken.has(word) { there } else { here })
  }))
}
