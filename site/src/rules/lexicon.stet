// The translator's own word on how words are said, which always comes before the page's guess.
import json { Json }
import ./guess { guess }
import ./sounds { Sounds }

// Confirming a guess is a correction that happens to agree with it.
pub type Lexicon { pub readonly corrections: Map<Text, Sounds> }
pub Lexicon is Json

pub fn Lexicon.new() -> Lexicon { Lexicon { corrections: Map() } }

pub data Word { key spelling: Text, sounds: Sounds, is_guess: Bool }

// The word is hers if she has corrected it, and is the page's guess, marked as one, if she hasn't.
pub spec fn Lexicon.agrees_with(self, spelling: Str, word: Word) -> Bool {
  if word.spelling != spelling { return false }
  match @corrections.get(spelling) {
    some(hers) => word.sounds == hers and not word.is_guess
    none => word.is_guess and word.sounds == guess(spelling)
  }
}

pub fn Lexicon.look_up(self, spelling: Str) -> Word {
  claim @agrees_with(spelling, result)

  match @corrections.get(spelling) {
    some(hers) => Word { spelling, sounds: hers, is_guess: false }
    none => Word { spelling, sounds: guess(spelling), is_guess: true }
  }
}

pub fn Lexicon.correct(edit self, spelling: Str, take sounds: Sounds) {
  claim @corrections.get(spelling) == sounds
  claim every other: Text {
    other == spelling or @corrections.get(other) == (old @corrections).get(other)
  }

  @corrections[spelling] = sounds
}

// Accepts the page's guesses at these words. It never replaces a correction, and never takes the
// mark off a word that wasn't named.
pub fn Lexicon.confirm(edit self, spellings: [Text]) {
  claim every spelling in spellings { @corrections.has(spelling) }
  claim every spelling, hers in old @corrections { @corrections.get(spelling) == hers }
  claim every spelling, _ in @corrections {
    (old @corrections).has(spelling) or spellings.has(spelling)
  }

  // What she confirms is what she was shown.
  claim every spelling, hers in @corrections {
    (old @corrections).has(spelling) or hers == guess(spelling)
  }

  for spelling in spellings {
    if not @corrections.has(spelling) { @corrections[spelling] = guess(spelling) }
  }
}

pub fn Lexicon.forget(edit self, spelling: Str) {
  claim not @corrections.has(spelling)
  claim every other: Text {
    other == spelling or @corrections.get(other) == (old @corrections).get(other)
  }

  @corrections.swap_remove(spelling)
}

// Where both have a word, the correction that's already here stays. Returns the other's readings
// that differ from those.
pub fn Lexicon.take_in(edit self, other: Lexicon) -> Map<Text, Sounds> {
  claim every spelling, hers in old @corrections { @corrections.get(spelling) == hers }
  claim every spelling, theirs in other.corrections {
    (old @corrections).has(spelling) or @corrections.get(spelling) == theirs
  }

  claim every spelling, _ in @corrections {
    (old @corrections).has(spelling) or other.corrections.has(spelling)
  }

  claim every spelling, theirs in other.corrections {
    result.has(spelling) == (@corrections.get(spelling) != theirs)
  }

  claim every spelling, theirs in result { other.corrections.get(spelling) == theirs }

  var left_out = Map<Text, Sounds>()
  for spelling, theirs in other.corrections {
    match @corrections.get(spelling) {
      some(hers) => if hers != theirs { left_out[spelling] = theirs }
      none => @corrections[spelling] = theirs
    }
  }

  left_out
}
