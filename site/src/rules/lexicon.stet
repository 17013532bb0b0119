// The translator's own word on how words are said, which always comes before the page's guess.
import json { Json }
import ./guess { guess, guess_within }
import ./sounds { Sound, Sounds }

// Confirming a guess is a correction that happens to agree with it.
pub type Lexicon { pub readonly corrections: Map<Text, Sounds> }
pub Lexicon is Json

pub fn Lexicon.new() -> Lexicon { Lexicon { corrections: Map() } }

// A word that `follows_parts` has her correction to at least one of them, and none of its own.
pub data Word { key spelling: Text, sounds: Sounds, is_guess: Bool, follows_parts: Bool = false }

// Whether she has corrected or confirmed this very word, so that it's in her list.
pub fn Word.is_hers(self) -> Bool { not @is_guess and not @follows_parts }

// A reading is how a word is said. Her correction to the whole word comes first, then those to its
// parts, and then the guess.
pub spec fn Lexicon.reading_of(self, spelling: Str) -> [Sound] {
  if @corrections.get(spelling) is some(hers) { return hers }
  if not @has_part_of(spelling) { return guess(spelling) }
  spelling.split_text("-").flat_map(part => match @corrections.get(part) {
    some(hers) => hers
    none => guess_within(part)
  })
}

// Her corrections say how a word goes if she has one for it, or for each part of it that's said.
pub spec fn Lexicon.settles(self, spelling: Str) -> Bool {
  @corrections.has(spelling)
    or (@has_part_of(spelling) and every part in spelling.split_text("-") {
      @corrections.has(part) or guess_within(part).is_empty()
    })
}

spec fn Lexicon.has_part_of(self, spelling: Str) -> Bool {
  any part in spelling.split_text("-") { @corrections.has(part) }
}

// The word is said as her corrections have it, and is marked as a guess unless they settle it.
pub spec fn Lexicon.agrees_with(self, spelling: Str, word: Word) -> Bool {
  word.spelling == spelling
    and word.sounds == @reading_of(spelling)
    and word.is_guess == not @settles(spelling)
}

pub fn Lexicon.look_up(self, spelling: Str) -> Word {
  claim @agrees_with(spelling, result)
  claim result.is_hers() == @corrections.has(spelling)
  claim result.follows_parts == (not @corrections.has(spelling) and @has_part_of(spelling))

  // Nothing overrides her correction to the word itself.
  claim if @corrections.get(spelling) is some(hers) {
    result.sounds == hers and not result.is_guess
  }

  // Any other word is just the page's guess, if it has no hyphen or she has corrected nothing.
  claim if @corrections.is_empty() or not (spelling.contains("-") or @corrections.has(spelling)) {
    result.sounds == guess(spelling) and result.is_guess and not result.follows_parts
  }

  // No guess is passed off as hers: a word that isn't marked has only syllables that she gave.
  claim result.is_guess or every sound in result.sounds {
    any _, hers in @corrections { hers.has(sound) }
  }

  if @corrections.get(spelling) is some(hers) {
    return Word { spelling, sounds: hers, is_guess: false }
  }

  parts = spelling.split_text("-")
  if not parts.any(part => @corrections.has(part)) {
    return Word { spelling, sounds: guess(spelling), is_guess: true }
  }

  Word {
    spelling,
    sounds: Sounds(parts.flat_map(part => @say_part(part))),
    is_guess: parts.any(part => not @corrections.has(part) and not guess_within(part).is_empty()),
    follows_parts: true,
  }
}

fn Lexicon.say_part(self, part: Str) -> List<Sound> {
  if @corrections.get(part) is some(hers) { hers } else { guess_within(part) }
}

// Whatever she does to other words, a word stays as it was if it and its parts do.
pub proof fn reaches_no_further(before: Lexicon, after: Lexicon, spelling: Str) {
  require before.corrections.get(spelling) == after.corrections.get(spelling)
  require every part in spelling.split_text("-") {
    before.corrections.get(part) == after.corrections.get(part)
  }

  claim before.reading_of(spelling) == after.reading_of(spelling)
  claim before.settles(spelling) == after.settles(spelling)
}

pub fn Lexicon.correct(edit self, spelling: Str, take sounds: Sounds) {
  claim @corrections.get(spelling) == sounds
  claim every other: Text {
    other == spelling or @corrections.get(other) == (old @corrections).get(other)
  }

  @corrections[spelling] = sounds
}

// Accepts those of these words that are still guesses. It never replaces a correction, and saves no
// word that wasn't named, or that her corrections to its parts have settled.
pub fn Lexicon.confirm(edit self, spellings: [Text]) {
  claim every spelling in spellings { @corrections.has(spelling) or (old self).settles(spelling) }
  claim every spelling, hers in old @corrections { @corrections.get(spelling) == hers }
  claim every spelling, _ in @corrections {
    (old @corrections).has(spelling)
      or (spellings.has(spelling) and not (old self).settles(spelling))
  }

  // What she confirms is what she was shown.
  claim every spelling, hers in @corrections { hers == (old self).reading_of(spelling) }

  // All are looked up before any is saved, since one may be a part of another.
  shown = spellings.map(spelling => @look_up(spelling))
  for word in shown {
    if word.is_guess { @corrections[word.spelling] = word.sounds }
  }
}

pub fn Lexicon.forget(edit self, spelling: Str) {
  claim not @corrections.has(spelling)
  claim every other: Text {
    other == spelling or @corrections.get(other) == (old @corrections).get(other)
  }

  @corrections.swap_remove(spelling)
}

// A word, with her corrections as they were when she was shown it.
pub data SeenWord { spelling: Text, lexicon: Lexicon }

pub fn SeenWord.word(self) -> Word { @lexicon.look_up(@spelling) }

// A word that she has corrected whole doesn't follow its parts.
pub fn Lexicon.still_has(self, seen: SeenWord) -> Bool {
  if not @agrees_on(seen.spelling, seen.lexicon) { return false }
  @corrections.has(seen.spelling)
    or seen.spelling.split_text("-").all(part => @agrees_on(part, seen.lexicon))
}

fn Lexicon.agrees_on(self, spelling: Str, other: Lexicon) -> Bool {
  @corrections.get(spelling) == other.corrections.get(spelling)
}

// Corrects the word, or forgets it if there are no `sounds`. Returns false, and does nothing, if it
// has changed since she saw it, or a part that it follows has.
pub fn Lexicon.revise(edit self, seen: SeenWord, take sounds: Sounds?) -> Bool {
  spec spelling = seen.spelling
  spec shown = seen.lexicon.corrections
  claim result
    == ((old @corrections).get(spelling) == shown.get(spelling)
      and (shown.has(spelling) or every part in spelling.split_text("-") {
        (old @corrections).get(part) == shown.get(part)
      }))

  claim if result { @corrections.get(spelling) == sounds } else { identical(self, old self) }
  claim every other: Text {
    other == spelling or @corrections.get(other) == (old @corrections).get(other)
  }

  // No correction is lost that she hasn't seen, and no reading is overridden that she hasn't.
  claim every other, hers in old @corrections {
    @corrections.get(other) == hers or shown.get(other) == hers
  }

  claim if result {
    (old self).reading_of(spelling) == seen.lexicon.reading_of(spelling)
  }

  if not @still_has(seen) { return false }
  match take sounds {
    some(hers) => @correct(seen.spelling, hers)
    none => @forget(seen.spelling)
  }

  true
}

// Where both have a word, the correction that's already here stays. Returns the other's readings
// that differ from those.
pub fn Lexicon.take_in(edit self, other: Lexicon) -> Map<Text, Sounds> {
  claim every spelling, hers in old @corrections { @corrections.get(spelling) == hers }
  claim every spelling, theirs in other.corrections {
    (old @corrections).has(spelling) or @corrections.get(spelling) == theirs
  }

  claim every spelling, _ in @corrections {
    (old @corrections).has(spelling) or other.corrections.has(spelling)
  }

  claim every spelling, theirs in other.corrections {
    result.has(spelling) == (@corrections.get(spelling) != theirs)
  }

  claim every spelling, theirs in result { other.corrections.get(spelling) == theirs }

  var left_out = Map<Text, Sounds>()
  for spelling, theirs in other.corrections {
    match @corrections.get(spelling) {
      some(hers) => if hers != theirs { left_out[spelling] = theirs }
      none => @corrections[spelling] = theirs
    }
  }

  left_out
}
