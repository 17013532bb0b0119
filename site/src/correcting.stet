// Which word is open for correction. Any part of the page that shows a word can open it.
import ./desk
import ./rules/lexicon { SeenWord }

// It stays as it was when it was opened, whatever another tab does.
pub var seen: SeenWord? = none

pub fn open(word: Str) { @seen = desk.see(word) }

pub fn close() { @seen = none }
