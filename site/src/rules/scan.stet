// Turns a wording's words into the row of syllables that's fitted and drawn.
import ./lexicon { Lexicon, Word }
import ./sounds { Sound, Stress }
import ./words { Seam }

// `position` counts from 0 within its word, and `seam` is what follows that word.
pub data Syllable {
  text: Text,
  stress: Stress,
  word: Text,
  position: Int,
  ends_word: Bool,
  is_guess: Bool,
  seam: Seam,
}

// The syllables say just these words, each of them whole, as she has corrected it, and with its
// seam.
pub spec fn is_scan(syllables: [Syllable], words: [Text], seams: [Seam], lexicon: Lexicon) -> Bool {
  first_words(syllables) == words
    and first_seams(syllables) == seams
    and are_whole_words(syllables)
    and every syllable in syllables { respects(syllable, lexicon) }
}

spec fn first_words(syllables: [Syllable]) -> [Text] {
  syllables.filter(syllable => syllable.position == 0).map(syllable => syllable.word)
}

spec fn first_seams(syllables: [Syllable]) -> [Seam] {
  syllables.filter(syllable => syllable.position == 0).map(syllable => syllable.seam)
}

// A position is 0 only where the word before has ended, so that's where a pause may go.
spec fn are_whole_words(syllables: [Syllable]) -> Bool {
  syllables.is_empty()
    or (syllables[0].position == 0
      and syllables[syllables.size - 1].ends_word
      and every at in 1..syllables.size { follows(syllables[at - 1], syllables[at]) })
}

spec fn follows(earlier: Syllable, later: Syllable) -> Bool {
  if earlier.ends_word { return later.position == 0 }
  later.word == earlier.word
    and later.seam == earlier.seam
    and later.position == earlier.position + 1
    and later.position > 0
}

// A syllable is hers wherever she has corrected its word, or its part of the word. It's marked as a
// guess unless her corrections settle the whole word.
spec fn respects(syllable: Syllable, lexicon: Lexicon) -> Bool {
  is_taken_from(syllable, lexicon.reading_of(syllable.word))
    and syllable.is_guess == not lexicon.settles(syllable.word)
}

spec fn is_taken_from(syllable: Syllable, sounds: [Sound]) -> Bool {
  sound = sounds.get(syllable.position) else return false
  syllable.text == sound.text
    and syllable.stress == sound.stress
    and syllable.ends_word == (syllable.position == sounds.size - 1)
}

// `seen` keeps the words that have been looked up, for the next wording.
pub fn scan(
  words: [Text],
  seams: [Seam],
  lexicon: Lexicon,
  edit seen: Map<Text, Word>,
) -> List<Syllable> {
  require seams.size == words.size
  proved require every spelling, word in seen { lexicon.agrees_with(spelling, word) }
  claim every spelling, word in seen { lexicon.agrees_with(spelling, word) }
  claim is_scan(result, words, seams, lexicon)

  var syllables = List<Syllable>()
  for at, spelling in words {
    invariant is_scan(syllables, words[..at], seams[..at], lexicon)
    invariant every other, word in seen { lexicon.agrees_with(other, word) }

    if not seen.has(spelling) { seen[spelling] = lexicon.look_up(spelling) }
    syllables.extend(syllables_of(seen.get(spelling) else panic("it was just added"), seams[at]))
  }

  syllables
}

pub fn syllables_of(word: Word, seam: Seam = Seam {}) -> List<Syllable> {
  claim result.size == word.sounds.size and first_words(result) == [word.spelling]
  claim first_seams(result) == [seam]
  claim every at, syllable in result { syllable == syllable_at(word, seam, at) }

  List.filled_by(word.sounds.size, at => syllable_at(word, seam, at))
}

fn syllable_at(word: Word, seam: Seam, position: Int) -> Syllable {
  Syllable {
    text: word.sounds[position].text,
    stress: word.sounds[position].stress,
    word: word.spelling,
    position,
    ends_word: position == word.sounds.size - 1,
    is_guess: word.is_guess,
    seam,
  }
}
