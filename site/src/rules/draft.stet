// Reads what's typed for a line, such as "the [bright / full] moon", and spells out its wordings.
// Each row of the text is another way to write the whole line.
import unicode
import ./brackets { Alternative, Slot, read_rows }
import ./dashes { ends_with_dash, starts_with_dash, tight_dash_in }
import ./problems { Problem, max_length, max_wordings }
import ./words { Seam, has_said_symbol, is_mark, split_words, words_in }

// Two texts are the same wording if they read alike, and break and join at the same places.
// `english` is as the translation has it, and `marks` has the mark after each word, or a space.
pub data Identity { english: Text, marks: Text }

pub fn identity_of(text: Str) -> Identity { identity(text, split_words(text).seams) }

fn identity(text: Str, seams: [Seam]) -> Identity {
  var marks = ""
  for seam in seams { marks.add(seam.mark?.text else " ") }

  Identity { english: without_marks(text), marks }
}

// Different picks can come to the same wording, so `ways` has the ids of the alternatives for each.
pub type Wording {
  pub readonly text: Text,
  pub readonly words: List<Text>,
  pub readonly seams: List<Seam>,
  pub readonly identity: Identity,
  pub readonly ways: List<List<Int>>,
}
  // The words, marks and stops that are fitted are those of the text that's shown.
  claim @words == words_in(@text) and @seams == split_words(@text).seams
  claim @identity == identity_of(@text)

pub fn Wording.new(take text: Text) -> Wording {
  claim result.text == text

  split = split_words(text)
  Wording {
    identity: identity(text, split.seams),
    words: split.words,
    seams: split.seams,
    text,
    ways: [],
  }
}

pub fn Wording.has_all(self, picks: [Int]) -> Bool {
  @ways.any(way => picks.all(id => way.has(id)))
}

// `choices` has the slots where there's something to choose.
pub data Draft { choices: List<Slot> = [], wordings: List<Wording> = [] }

// One alternative from each slot.
pub spec fn is_combination(picked: [Alternative], slots: [Slot]) -> Bool {
  picked.size == slots.size and every at, slot in slots { slot.alternatives.has(picked[at]) }
}

pub spec fn is_offered(picked: [Alternative], rows: [List<Slot>]) -> Bool {
  any row in rows { is_combination(picked, row) }
}

// A text with no words needn't be.
spec fn is_listed(text: Str, wordings: [Wording]) -> Bool {
  opaque

  words_in(text).is_empty() or any wording in wordings { wording.identity == identity_of(text) }
}

// Every combination that has a word is listed once, and nothing else is.
pub spec fn is_spelled_out(rows: [List<Slot>], wordings: [Wording]) -> Bool {
  every picked: List<Alternative> {
    if is_offered(picked, rows) { is_listed(spell(picked), wordings) }
  }
    and every wording in wordings {
      not wording.words.is_empty() and any picked: List<Alternative> {
        is_offered(picked, rows) and wording.text == spell(picked)
      }
    }
    and every later, wording in wordings {
      every earlier in 0..later { wordings[earlier].identity != wording.identity }
    }
}

// How many combinations there are, before any that are alike have been merged.
spec fn combinations_of(slots: [Slot]) -> Int {
  claim result >= 0

  last = slots.last() else return 1
  combinations_of(slots[..slots.size - 1]) * last.alternatives.size
}

pub fn read_draft(text: Str) -> Draft fails Problem {
  claim if succeeds {
    read_rows(text) returns rows and is_spelled_out(rows, result.wordings)
  }

  // A draft that can be read is refused just when it's over a limit.
  claim if read_rows(text) returns rows {
    fails
      == (rows.sum(combinations_of) > 2000 or any picked: List<Alternative> {
        is_offered(picked, rows) and spell(picked).char_count() > 160
      })
  }

  rows = read_rows(text)
  var count = 0
  for at, row in rows {
    invariant count == rows[..at].sum(combinations_of) and count <= max_wordings

    count += count_combinations(row)
    if count > max_wordings { fail Problem.too_many }
  }

  Draft {
    choices: rows.flat_map(row => row.filter(slot => slot.alternatives.size > 1)),
    wordings: spell_out(rows.flat_map(combine)),
  }
}

// Stops counting just past the limit, so that a long row can't overflow.
fn count_combinations(slots: [Slot]) -> Int {
  claim result == min(combinations_of(slots), max_wordings + 1)

  var count = 1
  for slot in slots {
    count = min(count * slot.alternatives.size, max_wordings + 1)
  }

  count
}

// The combinations come in the order that they were typed, with the last slot changing fastest.
fn combine(slots: [Slot]) -> List<List<Alternative>> {
  claim every picked: List<Alternative> { result.has(picked) == is_combination(picked, slots) }

  var starts: List<List<Alternative>> = [[]]
  for slot in slots { starts = continued(starts, slot) }

  starts
}

// Each start, followed by each of the slot's alternatives.
fn continued(starts: [List<Alternative>], slot: Slot) -> List<List<Alternative>> {
  claim every picked: List<Alternative> {
    result.has(picked)
      == (picked.size > 0
        and starts.has(picked[..picked.size - 1])
        and slot.alternatives.has(picked[picked.size - 1]))
  }

  starts.flat_map(start => slot.alternatives.map(next => start + [next]))
}

// Combinations that come to the same wording are listed once, as the first was typed. One with no
// words isn't listed.
fn spell_out(combinations: [List<Alternative>]) -> List<Wording> fails Problem {
  claim fails == any picked in combinations { spell(picked).char_count() > max_length }
  claim if succeeds {
    every picked in combinations { is_listed(spell(picked), result) }
  }

  claim if succeeds {
    every wording in result {
      not wording.words.is_empty() and any picked in combinations { wording.text == spell(picked) }
    }
  }

  claim if succeeds {
    every later, wording in result {
      every earlier in 0..later { result[earlier].identity != wording.identity }
    }
  }

  var wordings = Map<Identity, Wording>()
  for at, picked in combinations {
    invariant every done in combinations[..at] {
      spell(done).char_count() <= max_length and has_key_for(spell(done), wordings)
    }

    invariant every key, wording in wordings {
      wording.identity == key
        and not wording.words.is_empty()
        and any done in combinations { wording.text == spell(done) }
    }

    wording = Wording(spell(picked))
    if wording.text.char_count() > max_length { fail Problem.too_long }
    if wording.words.is_empty() { continue }
    wordings.get_or_insert(wording.identity, wording).ways
      .push(picked.map(alternative => alternative.id))
  }

  prove every picked in combinations { has_key_for(spell(picked), wordings) }
  prove every picked in combinations { is_listed(spell(picked), wordings.values()) } by {
    is_listed_by_key(spell(picked), wordings)
  }

  wordings.values()
}

spec fn has_key_for(text: Str, wordings: Map<Identity, Wording>) -> Bool {
  opaque

  words_in(text).is_empty() or wordings.has(identity_of(text))
}

proof fn is_listed_by_key(text: Str, wordings: Map<Identity, Wording>) {
  require every key, wording in wordings { wording.identity == key }
  require has_key_for(text, wordings)
  claim is_listed(text, wordings.values())
}

fn spell(picked: [Alternative]) -> Text {
  // `since_gap` has what has come since the last words that were left out.
  var text = "", since_gap = ""
  for alternative in picked {
    since_gap.add(alternative.text)
    if alternative.text.is_empty() { text = close_gap(text, replace(edit since_gap, "")) }
  }

  tidy(close_gap(text, since_gap))
}

// Punctuation that touched a left-out word goes to the next one, as in "“[O / ] moon" and "far [off
// / ]”".
// A mark acts as it will be read: as a space, or as part of a dash it
// touches.
fn close_gap(before: Str, after: Str) -> Text {
  is_dash_before = ends_with_dash(unicode.split_suffix_where(before, is_mark).0)
  is_dash_after = starts_with_dash(unicode.split_prefix_where(after, is_mark).1)
  (start, opening) =
    unicode.split_suffix_where(before, character => is_punctuation(character, is_dash_before))
  (closing, end) =
    unicode.split_prefix_where(after, character => is_punctuation(character, is_dash_after))
  if opening.is_empty() and is_loose(closing, end.chars.first()) {
    (rest, spacing) = unicode.split_suffix_where(before, is_spacing)
    rest + (absorb(closing, spacing) else closing + spacing) + end
  } else if closing.is_empty() and is_loose(opening, start.chars.last()) {
    (spacing, rest) = unicode.split_prefix_where(after, is_spacing)
    start + (absorb(opening, spacing) else spacing + opening) + rest
  } else {
    before + after
  }
}

// The marks among the spaces that are closed up go beside a dash, where they leave no space.
// Returns none if there are marks but no dash, and then the spacing has to go beyond the
// punctuation.
fn absorb(punctuation: Str, spacing: Str) -> Text? {
  marks = unicode.words(spacing).join("")
  if marks.is_empty() { return punctuation }
  dash = try tight_dash_in(punctuation)
  (before, after) = punctuation.cut_text(dash)
  before + marks + dash + try after
}

// Punctuation belongs to a word that's just `beyond` it, unless it has a dash.
fn is_loose(punctuation: Str, beyond: Char?) -> Bool {
  is_by_word = beyond is some(character) and not is_spacing(character)
  not punctuation.is_empty() and (not is_by_word or tight_dash_in(punctuation) is not none)
}

fn is_spacing(character: Char) -> Bool { character.is_space() or is_mark(character) }

fn is_punctuation(character: Char, is_by_dash: Bool) -> Bool {
  if is_mark(character) { return is_by_dash }
  unicode.is_punctuation_or_symbol(character) and not has_said_symbol("{character}")
}

// How a wording reads in the translation. A break or a join becomes a space, unless it touches a
// dash.
fn without_marks(text: Str) -> Text {
  if not text.chars.any(is_mark) { return text }
  var read = ""
  for piece in unicode.split_where(text, is_mark) {
    if piece.is_empty() { continue }
    if not ends_with_dash(read) and not starts_with_dash(piece) { read.add(" ") }
    read.add(piece)
  }

  tidy(read)
}

// Leaves one space between words, and none before closing punctuation.
fn tidy(text: Str) -> Text {
  var tidied = ""
  for word in unicode.words(text) {
    is_closing = word.chars.all(character => character is ',' | '.' | ';' | ':' | '!' | '?')
    if not tidied.is_empty() and not is_closing { tidied.add(" ") }
    tidied.add(word)
  }

  tidied
}
