// Lists a draft's wordings, which are the ways to pick from its brackets. The claims take what
// brackets.stet and closing_up.stet return as given.
import ./brackets { Alternative, Slot, read_rows }
import ./closing_up { text_of, without_marks }
import ./problems { Problem, max_length, max_wordings }
import ./words { Seam, split_words, words_in }

// Two texts are the same wording if they read alike, and break and join at the same places.
// `english` is as the translation has it, and `marks` has the mark after each word, or a space.
pub data Identity { english: Text, marks: Text }

pub fn identity_of(text: Str) -> Identity { identity(text, split_words(text).seams) }

fn identity(text: Str, seams: [Seam]) -> Identity {
  var marks = ""
  for seam in seams { marks.add(seam.mark?.text else " ") }

  Identity { english: without_marks(text), marks }
}

// Different picks can come to the same wording, so `ways` has the ids of the alternatives for each.
pub type Wording {
  pub readonly text: Text,
  pub readonly words: List<Text>,
  pub readonly seams: List<Seam>,
  pub readonly identity: Identity,
  pub readonly ways: List<List<Int>>,
}
  // The words, marks and stops that are fitted are those of the text that's shown.
  claim @words == words_in(@text) and @seams == split_words(@text).seams
  claim @identity == identity_of(@text)

pub fn Wording.new(take text: Text) -> Wording {
  claim result.text == text

  split = split_words(text)
  Wording {
    identity: identity(text, split.seams),
    words: split.words,
    seams: split.seams,
    text,
    ways: [],
  }
}

pub fn Wording.has_all(self, picks: [Int]) -> Bool {
  @ways.any(way => picks.all(id => way.has(id)))
}

// `choices` has the slots where there's something to choose.
pub data Draft { choices: List<Slot> = [], wordings: List<Wording> = [] }

// One alternative from each slot.
pub spec fn is_combination(picked: [Alternative], slots: [Slot]) -> Bool {
  picked.size == slots.size and every at, slot in slots { slot.alternatives.has(picked[at]) }
}

pub spec fn is_offered(picked: [Alternative], rows: [List<Slot>]) -> Bool {
  any row in rows { is_combination(picked, row) }
}

// A text with no words needn't be.
spec fn is_listed(text: Str, wordings: [Wording]) -> Bool {
  opaque

  words_in(text).is_empty() or any wording in wordings { wording.identity == identity_of(text) }
}

// Every combination that has a word is listed once, and nothing else is.
pub spec fn is_spelled_out(rows: [List<Slot>], wordings: [Wording]) -> Bool {
  every picked: List<Alternative> {
    if is_offered(picked, rows) { is_listed(text_of(picked), wordings) }
  }
    and every wording in wordings {
      not wording.words.is_empty() and any picked: List<Alternative> {
        is_offered(picked, rows) and wording.text == text_of(picked)
      }
    }
    and every later, wording in wordings {
      every earlier in 0..later { wordings[earlier].identity != wording.identity }
    }
}

// How many combinations there are, before any that are alike have been merged.
spec fn combinations_of(slots: [Slot]) -> Int {
  claim result >= 0

  last = slots.last() else return 1
  combinations_of(slots[..slots.size - 1]) * last.alternatives.size
}

pub fn read_draft(text: Str) -> Draft fails Problem {
  claim if succeeds {
    read_rows(text) returns rows and is_spelled_out(rows, result.wordings)
  }

  // A draft that can be read is refused just when it's over a limit.
  claim if read_rows(text) returns rows {
    fails
      == (rows.sum(combinations_of) > 2000 or any picked: List<Alternative> {
        is_offered(picked, rows) and text_of(picked).char_count() > 160
      })
  }

  rows = read_rows(text)
  var count = 0
  for at, row in rows {
    invariant count == rows[..at].sum(combinations_of) and count <= max_wordings

    count += count_combinations(row)
    if count > max_wordings { fail Problem.too_many }
  }

  Draft {
    choices: rows.flat_map(row => row.filter(slot => slot.alternatives.size > 1)),
    wordings: spell_out(rows.flat_map(combine)),
  }
}

// Stops counting just past the limit, so that a long row can't overflow.
fn count_combinations(slots: [Slot]) -> Int {
  claim result == min(combinations_of(slots), max_wordings + 1)

  var count = 1
  for slot in slots {
    count = min(count * slot.alternatives.size, max_wordings + 1)
  }

  count
}

// The combinations come in the order that they were typed, with the last slot changing fastest.
fn combine(slots: [Slot]) -> List<List<Alternative>> {
  claim every picked: List<Alternative> { result.has(picked) == is_combination(picked, slots) }

  var starts: List<List<Alternative>> = [[]]
  for slot in slots { starts = continued(starts, slot) }

  starts
}

// Each start, followed by each of the slot's alternatives.
fn continued(starts: [List<Alternative>], slot: Slot) -> List<List<Alternative>> {
  claim every picked: List<Alternative> {
    result.has(picked)
      == (picked.size > 0
        and starts.has(picked[..picked.size - 1])
        and slot.alternatives.has(picked[picked.size - 1]))
  }

  starts.flat_map(start => slot.alternatives.map(next => start + [next]))
}

// Combinations that come to the same wording are listed once, as the first was typed. One with no
// words isn't listed.
fn spell_out(combinations: [List<Alternative>]) -> List<Wording> fails Problem {
  claim fails == any picked in combinations { text_of(picked).char_count() > max_length }
  claim if succeeds {
    every picked in combinations { is_listed(text_of(picked), result) }
  }

  claim if succeeds {
    every wording in result {
      not wording.words.is_empty()
        and any picked in combinations { wording.text == text_of(picked) }
    }
  }

  claim if succeeds {
    every later, wording in result {
      every earlier in 0..later { result[earlier].identity != wording.identity }
    }
  }

  var wordings = Map<Identity, Wording>()
  for at, picked in combinations {
    invariant every done in combinations[..at] {
      text_of(done).char_count() <= max_length and has_key_for(text_of(done), wordings)
    }

    invariant every key, wording in wordings {
      wording.identity == key
        and not wording.words.is_empty()
        and any done in combinations { wording.text == text_of(done) }
    }

    wording = Wording(text_of(picked))
    if wording.text.char_count() > max_length { fail Problem.too_long }
    if wording.words.is_empty() { continue }
    wordings.get_or_insert(wording.identity, wording).ways
      .push(picked.map(alternative => alternative.id))
  }

  prove every picked in combinations { has_key_for(text_of(picked), wordings) }
  prove every picked in combinations { is_listed(text_of(picked), wordings.values()) } by {
    is_listed_by_key(text_of(picked), wordings)
  }

  wordings.values()
}

spec fn has_key_for(text: Str, wordings: Map<Identity, Wording>) -> Bool {
  opaque

  words_in(text).is_empty() or wordings.has(identity_of(text))
}

proof fn is_listed_by_key(text: Str, wordings: Map<Identity, Wording>) {
  require every key, wording in wordings { wording.identity == key }
  require has_key_for(text, wordings)
  claim is_listed(text, wordings.values())
}
