// Reads the brackets in what's typed for a line, such as "the [bright / full] moon". Each row of
// the text is another way to write the whole line. This is only tested.
import unicode
import ./problems { Problem }

// An id is unique within its draft. An empty text means that the words are left out.
pub data Alternative { key id: Int, text: Text }

// A pair of brackets. The text between two pairs is a slot too, with one alternative.
pub data Slot { alternatives: List<Alternative> }

// The slots of each row that isn't blank.
pub fn read_rows(text: Str) -> List<List<Slot>> fails Problem {
  var rows = List<List<Slot>>(), next_id = 0
  for row in text.lines() {
    if not row.is_blank() { rows.push(read_slots(row, edit next_id)) }
  }

  rows
}

// A bracket that's still open closes at the end of its row, so the ranking keeps up with typing.
fn read_slots(row: Str, edit next_id: Int) -> List<Slot> {
  var slots = List<Slot>()
  pieces = row.split_text("[")
  for at, piece in pieces {
    var plain = Text(piece)
    if at > 0 {
      (inside, rest) = piece.cut(']')
      if rest is none and at < pieces.size - 1 { fail Problem.nested }
      texts = inside.split_in(dividers)

      // A space between a bracket and its text moves to the plain text outside that bracket.
      slots[slots.size - 1].alternatives[0].text += margins(texts[0]).0
      slots.push(slot_of(texts, edit next_id))
      plain = margins(texts[texts.size - 1]).1 + (rest else "")
    }

    if plain.has(']') { fail Problem.unopened }
    if plain.split_in(dividers).size > 1 { fail Problem.loose_slash }
    slots.push(Slot { alternatives: [Alternative { id: take_id(edit next_id), text: plain }] })
  }

  slots
}

const dividers = ascii_set("/|")

// The spaces before and after an alternative's text. One that has no text has none.
fn margins(text: Str) -> (Str, Str) {
  trimmed = unicode.trim(text)
  if trimmed.is_empty() { return ("", "") }
  (before, after) = text.cut_text(trimmed)
  (before, after else panic("a text holds what's trimmed from it"))
}

fn slot_of(texts: [Str], edit next_id: Int) -> Slot {
  var alternatives = List<Alternative>()
  for text in texts.map(unicode.trim) {
    if alternatives.any(earlier => earlier.text == text) { continue }
    alternatives.push(Alternative { id: take_id(edit next_id), text })
  }

  Slot { alternatives }
}

fn take_id(edit next_id: Int) -> Int {
  next_id += 1
  next_id
}
