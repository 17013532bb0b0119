// The ways that a word's syllables are changed while it's being corrected.
import unicode
import ./sounds { Sound, Stress }

// Cuts one syllable in two, before the letter at `letter`. The new second half is unstressed.
pub fn split_sound(edit sounds: List<Sound>, at: Size, letter: Size) {
  sound = sounds.get(at) else return
  first = Text(unicode.first_graphemes(sound.text, letter))
  second = Text(sound.text[first.size..])
  if first.is_empty() or second.is_empty() { return }
  sounds[at].text = first
  sounds.insert(at + 1, Sound { text: second, stress: :weak })
}

// Joins a syllable to the next. The two keep the heavier of their stresses.
pub fn join_sounds(edit sounds: List<Sound>, at: Size) {
  if at + 1 >= sounds.size { return }
  second = sounds.remove(at + 1)
  sounds[at].text += second.text
  if second.stress == :strong or sounds[at].stress == :weak { sounds[at].stress = second.stress }
}

// Reads syllables that are typed with hyphens or spaces between them. They needn't spell the word,
// since "1984" has more syllables than letters. Each takes the stress that's at its place in
// `like`.
pub fn respell(typed: Str, like: [Sound]) -> List<Sound> {
  parts = unicode.words(typed.replace("-", " ").replace("·", " ")).map(part => unicode.lower(part))
  List.filled_by(parts.size, at => Sound {
    text: parts[at],
    stress: like.get(at)?.stress else Stress.weak,
  })
}

pub fn hyphenated(sounds: [Sound]) -> Text { sounds.map(sound => sound.text).join("-") }
