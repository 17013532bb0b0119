// Reads what's typed for a line, such as "the [bright / full] moon", and spells out its wordings.
// Each row of the text is another way to write the whole line.
import unicode
import ./words { words_in }

// Every wording is fitted again at each keystroke. A draft that's over these limits is refused
// whole, since a ranking of only some of its wordings could miss the best.
pub const max_wordings = 2000
pub const max_letters = 160

pub table Problem | advice: Str {
  nested          | "Close one bracket before you open the next."
  unopened        | "There's a ] with no [ before it."
  loose_slash     | "Put alternatives in brackets, as in [moon / moonlight]."
  too_many        | "That makes more than 2,000 wordings. Settle a choice or two, and the rest will be ranked."
  too_long        | "That's over 160 letters, which is too long for one line of verse."
}

// An id is unique within its draft. An empty text means that the words are left out.
pub data Alternative { key id: Int, text: Text }

// A pair of brackets. The text between two pairs is a slot too, with one alternative.
pub data Slot { alternatives: List<Alternative> }

// Different picks can come to the same text, so `ways` has the ids of the alternatives for each.
pub type Wording {
  pub readonly text: Text,
  pub readonly words: List<Text>,
  pub readonly ways: List<List<Int>>,
}
  // The words that are fitted are those of the text that's shown.
  claim @words == words_in(@text)

pub fn Wording.new(take text: Text) -> Wording {
  claim result.text == text

  Wording { words: words_in(text), text, ways: [] }
}

pub fn Wording.has_all(self, picks: [Int]) -> Bool {
  @ways.any(way => picks.all(id => way.has(id)))
}

// `choices` has the slots where there's something to choose.
pub data Draft { choices: List<Slot> = [], wordings: List<Wording> = [] }

pub fn read_draft(text: Str) -> Draft fails Problem {
  var choices = List<Slot>(), wordings = Map<Text, Wording>(), next_id = 0, count = 0
  for row in text.lines().filter(row => not row.is_blank()) {
    slots = read_slots(row, edit next_id)
    count += count_combinations(slots)
    if count > max_wordings { fail Problem.too_many }
    if longest_wording(slots).char_count() > max_letters { fail Problem.too_long }
    choices.extend(slots.filter(slot => slot.alternatives.size > 1))

    for wording in combine(slots) {
      if wording.words.is_empty() { continue }
      wordings.get_or_insert(wording.text, Wording { ..wording, ways: [] }).ways
        .extend(wording.ways)
    }
  }

  Draft { choices, wordings: wordings.values() }
}

// A bracket that's still open closes at the end of its row, so the ranking keeps up with typing.
fn read_slots(row: Str, edit next_id: Int) -> List<Slot> {
  var slots = List<Slot>()
  pieces = row.split_text("[")
  for at, piece in pieces {
    var plain = piece
    if at > 0 {
      (inside, rest) = piece.cut(']')
      if rest is none and at < pieces.size - 1 { fail Problem.nested }
      slots.push(slot_of(inside.split_in(dividers), edit next_id))
      plain = rest else ""
    }

    if plain.has(']') { fail Problem.unopened }
    if plain.split_in(dividers).size > 1 { fail Problem.loose_slash }
    slots.push(Slot { alternatives: [Alternative { id: take_id(edit next_id), text: plain }] })
  }

  slots
}

const dividers = ascii_set("/|")

fn slot_of(texts: [Str], edit next_id: Int) -> Slot {
  var alternatives = List<Alternative>()
  for text in texts.map(unicode.trim) {
    if alternatives.any(earlier => earlier.text == text) { continue }
    alternatives.push(Alternative { id: take_id(edit next_id), text })
  }

  Slot { alternatives }
}

fn take_id(edit next_id: Int) -> Int {
  next_id += 1
  next_id
}

// Stops counting just past the limit, so that a long row can't overflow.
fn count_combinations(slots: [Slot]) -> Int {
  var count = 1
  for slot in slots {
    count = min(count * slot.alternatives.size, max_wordings + 1)
  }

  count
}

fn longest_wording(slots: [Slot]) -> Text {
  longest = slots.filter_map(slot => slot.alternatives.max_by(it => it.text.char_count())?.text)
  tidy(longest.join(""))
}

// The wordings come in the order that they were typed, with the last slot changing fastest.
fn combine(slots: [Slot]) -> List<Wording> {
  var starts: List<(Text, List<Int>)> = [("", [])]
  for slot in slots {
    starts = starts.flat_map(((text, picks)) => {
      slot.alternatives.map(next => (text + next.text, picks + [next.id]))
    })
  }

  starts.map(((text, picks)) => Wording { ..Wording(tidy(text)), ways: [picks] })
}

// Closes up the space that a left-out word leaves behind.
fn tidy(text: Str) -> Text {
  var tidied = ""
  for word in unicode.words(text) {
    is_closing_mark = word.chars.all(mark => mark is ',' | '.' | ';' | ':' | '!' | '?')
    if not tidied.is_empty() and not is_closing_mark { tidied.add(" ") }
    tidied.add(word)
  }

  tidied
}
