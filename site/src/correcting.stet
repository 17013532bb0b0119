// Which word is open for correction. Any part of the page that shows a word can open it.
pub var spelling: Text? = none

pub fn open(word: Str) { @spelling = Text(word) }

pub fn close() { @spelling = none }
