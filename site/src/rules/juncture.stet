// What a pause would come upon at each place in a row of syllables.
import ./scan { Syllable }

// No pause may fall where it's `closed`. A `stop` is one that has no mark.
pub type Juncture = closed | break | stop | awkward | open

// Place `at` is just before syllable `at`. Both ends of the row are open.
pub fn juncture_at(syllables: [Syllable], at: Int) -> Juncture {
  spec is_within = 0 < at < syllables.size
  spec is_between_words = is_within and syllables[at].position == 0
  claim (result == :closed)
    == (is_within and (not is_between_words or syllables[at - 1].seam.mark is some(:join)))
  claim (result == :break) == (is_between_words and syllables[at - 1].seam.mark is some(:break))

  // A stop or a break excuses a pause after one of these words.
  spec is_unmarked = is_between_words and syllables[at - 1].seam.mark is none
  claim (result == :stop) == (is_unmarked and syllables[at - 1].seam.stop != "")
  claim (result == :awkward)
    == (is_unmarked
      and syllables[at - 1].seam.stop == ""
      and syllables[at - 1].word is "a" | "an" | "the" | "my" | "your" | "our" | "their" | "its"
        | "of" | "and" | "or")

  if not (0 < at < syllables.size) { return :open }
  if syllables[at].position != 0 { return :closed }
  before = syllables[at - 1]
  match before.seam.mark {
    some(:break) => :break
    some(:join) => :closed
    none if not before.seam.stop.is_empty() => :stop
    none => if leans_forward(before.word) { :awkward } else { :open }
  }
}

// This is all the grammar that the page knows.
fn leans_forward(word: Str) -> Bool {
  word is "a" | "an" | "the" | "my" | "your" | "our" | "their" | "its" | "of" | "and" | "or"
}
