// How a word is said: its syllables, and the stress on each.
import unicode

// A syllable that's `either` bends to the line, as "you" does, or the last of "memory".
pub table Stress | label: Str {
  strong         | "Stressed"
  weak           | "Unstressed"
  either         | "Either way"
}

pub data Sound { text: Text, stress: Stress }

// No word is silent.
pub type Sounds = List<Sound> where it.size >= 1

// Reads a dictionary's notation, such as "MEM-o-~ry". Capitals are stressed, and a tilde is either.
pub fn from_notation(notation: Str) -> List<Sound> {
  notation.split_text("-").map(part => {
    if part.strip_prefix("~") is some(text) { return Sound { text, stress: :either } }
    text = unicode.lower(part)
    Sound { text, stress: if text == part { :weak } else { :strong } }
  })
}

pub fn notation(sounds: [Sound]) -> Text {
  parts = sounds.map(sound => match sound.stress {
    :strong => unicode.upper(sound.text)
    :weak => sound.text
    :either => "~{sound.text}"
  })

  parts.join("-")
}

expect notation(from_notation("MEM-o-~ry")) == "MEM-o-~ry"

expect from_notation("a-GO")
  == [Sound { text: "a", stress: :weak }, Sound { text: "go", stress: :strong }]
