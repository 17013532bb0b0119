// A line's rhythm, which is a row of painted cells with pauses between some of them.
import json { Json }

// A sijo's longest line has about twenty syllables, so this leaves room to spare.
pub const max_cells = 32

// What a cell asks for. `letter` stands for it in a pattern such as "SwS|Swo".
pub table Beat | label: Str | letter: Char | meaning: Str {
  strong       | "Strong"   | 'S'          | "A strong cell needs a stressed syllable"
  weak         | "Weak"     | 'w'          | "A weak cell needs an unstressed syllable"
  either       | "Either"   | 'e'          | "An either cell needs a syllable, stressed or not"
  optional     | "Optional" | 'o'          | "An optional cell takes any one syllable, or none"
}

pub fn Beat.is_required(self) -> Bool { self != :optional }

// A cell's pause comes after it.
pub data Cell { beat: Beat, has_pause: Bool = false }

pub type Rhythm { pub readonly cells: List<Cell> } where 1 <= cells.size <= max_cells
pub Rhythm is Json

// Returns none if there are no cells, or too many.
pub fn Rhythm.from_cells(take cells: List<Cell>) -> Rhythm? {
  if 1 <= cells.size <= max_cells { Rhythm { cells } } else { none }
}

// Reads a pattern that's written in the source, in which a bar is a pause.
pub fn Rhythm.new(pattern: Str) -> Rhythm {
  var cells = List<Cell>()
  for letter in pattern.chars {
    if letter == '|' {
      cells[cells.size - 1].has_pause = true
    } else {
      beat = Beat.all.first_where(beat => beat.letter == letter) else panic("not a beat's letter")
      cells.push(Cell { beat })
    }
  }

  Rhythm.from_cells(cells) else panic("a pattern has too few cells, or too many")
}

pub fn Rhythm.pattern(self) -> Text {
  @cells.map(cell => "{cell.beat.letter}{if cell.has_pause { "|" } else { "" }}").join("")
}

// The cells from one pause to the next, which are those in `from..to`.
pub data Phrase { key from: Size, to: Size }

// Each begins where the last ended, and runs up to the next pause or the end of the line.
spec fn are_phrases(phrases: [Phrase], cells: [Cell]) -> Bool {
  every at, phrase in phrases {
    phrase.from == (if at == 0 { 0 } else { phrases[at - 1].to })
      and phrase.from < phrase.to <= cells.size
      and (cells[phrase.to - 1].has_pause or phrase.to == cells.size)
      and every within in phrase.from..phrase.to - 1 { not cells[within].has_pause }
  }
}

pub fn Rhythm.phrases(self) -> List<Phrase> {
  // Rows are drawn from these, so every cell has to be in one, and a pause only at the end of one.
  claim result.size > 0 and result[result.size - 1].to == @cells.size
  claim are_phrases(result, @cells)

  var phrases = List<Phrase>(), from: Size = 0
  for at, cell in @cells {
    if cell.has_pause or at == @cells.size - 1 {
      phrases.push(Phrase { from, to: at + 1 })
      from = at + 1
    }
  }

  phrases
}

// How the cells are shared among the phrases, as in "3 + 4".
pub fn Rhythm.balance(self) -> Text {
  @phrases().map(phrase => "{phrase.to - phrase.from}").join(" + ")
}

// What a press on a cell does.
pub type Tool = brush(Beat) | pause | insert | erase

// Does nothing if there's no such cell, or if the line would be left empty or too long.
pub fn Rhythm.apply(edit self, tool: Tool, at: Int) {
  if not (0 <= at < @cells.size) { return }
  match tool {
    :brush(beat) => @cells[at].beat = beat
    :pause => @cells[at].has_pause = not @cells[at].has_pause
    :insert => @insert_after(at)
    :erase => @erase(at)
  }
}

// The new cell joins the same phrase, so it takes over the pause, unless that ends the line.
fn Rhythm.insert_after(edit self, at: Size) {
  require at < @cells.size

  if @cells.size == max_cells { return }
  has_pause = @cells[at].has_pause and at < @cells.size - 1
  if has_pause { @cells[at].has_pause = false }
  @cells.insert(at + 1, Cell { beat: :either, has_pause })
}

// A phrase that loses its last cell still ends in its pause.
fn Rhythm.erase(edit self, at: Size) {
  require at < @cells.size

  if @cells.size == 1 { return }
  erased = @cells.remove(at)
  if erased.has_pause and at > 0 { @cells[at - 1].has_pause = true }
}
