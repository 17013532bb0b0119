// The translator's own word on how words are said, which always comes before the page's guess.
import json { Json }
import ./guess { guess }
import ./sounds { Sounds, Stress }

// Confirming a guess is a correction that happens to agree with it.
pub type Lexicon { pub readonly corrections: Map<Text, Sounds> }
pub Lexicon is Json

pub fn Lexicon.new() -> Lexicon { Lexicon { corrections: Map() } }

pub data Word { key spelling: Text, sounds: Sounds, is_guess: Bool }

pub fn Lexicon.look_up(self, spelling: Str) -> Word {
  claim result.spelling == spelling
  claim result.is_guess == not @corrections.has(spelling)
  claim if @corrections.get(spelling) is some(hers) { result.sounds == hers }

  match @corrections.get(spelling) {
    some(hers) => Word { spelling, sounds: hers, is_guess: false }
    none => Word { spelling, sounds: guess(spelling), is_guess: true }
  }
}

pub fn Lexicon.correct(edit self, spelling: Str, take sounds: Sounds) {
  claim @corrections.get(spelling) == sounds
  claim every other: Text {
    other == spelling or @corrections.get(other) == (old @corrections).get(other)
  }

  @corrections[spelling] = sounds
}

// Accepts the page's guesses at these words. It never replaces a correction, and never takes the
// mark off a word that wasn't named.
pub fn Lexicon.confirm(edit self, spellings: [Text]) {
  claim every spelling in spellings { @corrections.has(spelling) }
  claim every spelling, hers in old @corrections { @corrections.get(spelling) == hers }
  claim every spelling, _ in @corrections {
    (old @corrections).has(spelling) or spellings.has(spelling)
  }

  for spelling in spellings {
    if not @corrections.has(spelling) { @corrections[spelling] = guess(spelling) }
  }
}

pub fn Lexicon.forget(edit self, spelling: Str) {
  claim not @corrections.has(spelling)
  claim every other: Text {
    other == spelling or @corrections.get(other) == (old @corrections).get(other)
  }

  @corrections.swap_remove(spelling)
}

// One syllable of a line. `position` counts from 0 within its word.
pub data Syllable {
  text: Text,
  stress: Stress,
  word: Text,
  position: Int,
  ends_word: Bool,
  is_guess: Bool,
}

pub fn Word.syllables(self) -> List<Syllable> {
  claim result.size == @sounds.size
  claim every at, syllable in result {
    syllable.text == @sounds[at].text
      and syllable.stress == @sounds[at].stress
      and syllable.word == @spelling
      and syllable.is_guess == @is_guess
      and syllable.position == at
      and syllable.ends_word == (at == result.size - 1)
  }

  List.filled_by(@sounds.size, at => Syllable {
    text: @sounds[at].text,
    stress: @sounds[at].stress,
    word: @spelling,
    position: at,
    ends_word: at == @sounds.size - 1,
    is_guess: @is_guess,
  })
}
