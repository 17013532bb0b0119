// Traces a rhythm from a Korean line, in which each block of Hangul is one syllable.
import unicode
import ./rhythm { Cell, Rhythm }

// Slashes mark the phrases, or spaces do if there are none. Korean has no stress to copy, so every
// cell takes either. Returns none if there's no Korean, or more than a line can hold.
pub fn trace_rhythm(original: Str) -> Rhythm? {
  text = without_glosses(unicode.nfc(original))
  phrases = if text.has('/') { text.split_text("/") } else { unicode.words(text) }
  var cells = List<Cell>()
  for phrase in phrases {
    syllables = unicode.graphemes(phrase).list().count(block => writing_of(block) is not none)
    if syllables == 0 { continue }
    if not cells.is_empty() { cells[cells.size - 1].has_pause = true }
    cells.grow_by(syllables, Cell { beat: :either })
  }

  Rhythm.from_cells(cells)
}

// An older poem may be written partly in Chinese characters, which are a syllable each too.
type Writing = hangul | chinese

// Returns none if the block isn't a syllable.
fn writing_of(block: Str) -> Writing? {
  if block.chars.any(has_korean_vowel) { return :hangul }
  if block.chars.any(letter => unicode.script(letter) == :han) { :chinese } else { none }
}

// A block in the old spelling has no character of its own, so its vowel is a separate letter.
fn has_korean_vowel(letter: Char) -> Bool {
  letter is '가'..='힣' | '\u{1161}'..='\u{11a7}' | '\u{d7b0}'..='\u{d7c6}'
}

// Brackets that touch a word and repeat it in the other writing aren't said, as in "청산(靑山)".
fn without_glosses(text: Str) -> Text {
  blocks = unicode.graphemes(text).list()
  var said = "", at = 0
  while at < blocks.size {
    said.add(blocks[at])
    at += 1 + gloss_size(blocks[at..])
  }

  said
}

// How many blocks there are in the gloss that follows the first block, or 0 if none does.
fn gloss_size(blocks: [Str]) -> Size {
  [last, "(" | "[" | "（", first, ..] = blocks else return 0
  (outside, inside) = (writing_of(last), writing_of(first))
  if outside is none or inside is none or outside == inside { return 0 }
  blocks.find_where(block => block is ")" | "]" | "）") else 0
}

// Rhythms to start from.
pub table Preset | label: Str               | pattern: Str {
  short_half     | "Sijo, half a line"      | "eee|eeee"
  opening_line   | "Sijo, an opening line"  | "eee|eeee|eeeo|eeee"
  closing_line   | "Sijo, the closing line" | "eee|eeeeeo|eeee|eee"
  folk_song      | "Folk song, three beats" | "eee|eeee|eeeee"
  falling        | "Falling, in two halves" | "SwSw|SwSo"
  rising         | "Rising, in two halves"  | "wSwS|wSwS"
  pentameter     | "Iambic pentameter"      | "wSwS|wSwSwSo"
}

test "each block is a cell, and the phrases are parted by slashes or else by spaces" {
  expect trace_rhythm("수이 감을 / 자랑 마라.")?.pattern() == "eeee|eeee"
  expect trace_rhythm("수이 감을 — 자랑")?.pattern() == "ee|ee|ee"
  expect trace_rhythm(unicode.nfd("靑山裏 벽계수야"))?.pattern() == "eee|eeee"
}

test "there's nothing to trace in English, or in a line that's too long" {
  expect trace_rhythm(each("", "blue stream", "가".repeat(33))) is none
}

test "every preset is a rhythm" {
  for preset in Preset.all { expect Rhythm(preset.pattern).pattern() == preset.pattern }
}

test "the example's first line is traced as it's printed in a schoolbook" {
  expect trace_rhythm("청산리(靑山裏) 벽계수(碧溪水)야")?.balance() == "3 + 4"
}

test "a block in the old spelling is a cell too" {
  expect trace_rhythm("말\u{1109}\u{119e}\u{11b7} \u{1112}\u{119e}노라")?.balance() == "2 + 3"
}
