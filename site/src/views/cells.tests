import ../rules/lexicon { Word }
import ../rules/scan { syllables_of }
import ../rules/sounds { Sound, Sounds }

type Part = i | ill | eye | did
type Parts = List<Part> where 1 <= it.size <= 4

test "a word's cells spell her syllables, with a hyphen wherever the word goes on" (parts: Parts) {
  spelling = each("i", "i'll", "i'd", "it", "island")
  sounds = Sounds(parts.map(part => Sound { text: part.name, stress: :weak }))
  shown = syllables_of(Word { spelling, sounds, is_guess: false }).map(written).join("")
  expect shown[..1].lower_ascii() + shown[1..] == parts.map(part => part.name).join("-")
  expect shown.starts_with("I") == (spelling is "i" | "i'll" | "i'd" and parts[0] is :i | :ill)
}
