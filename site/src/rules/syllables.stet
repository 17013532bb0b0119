// Cuts an English word into syllables by its spelling alone. It's often right, and never sure.
import unicode

// Consonants that can begin a syllable together, and so aren't parted.
const onsets = "bl br ch cl cr dr fl fr gl gr ph pl pr sh th tr wh wr qu scr shr spl spr str thr"

// Expects a word in lower case. There's always at least one part, and the parts spell the word.
pub fn split(word: Str) -> List<Text> {
  letters = word.char_list()
  plain = letters.map(without_accent)
  vowels = vowel_groups(letters, plain)
  var parts = List<Text>(), from = 0
  for i in 1..vowels.size {
    to = cut_between(plain, vowels[i - 1], vowels[i])
    parts.push(spell(letters[from..to]))
    from = to
  }

  parts.push(spell(letters[from..]))
  parts
}

pub fn has_vowel(word: Str) -> Bool {
  word.chars.any(letter => without_accent(letter) is 'a' | 'e' | 'i' | 'o' | 'u' | 'y')
}

fn spell(letters: [Char]) -> Text { letters.map(letter => "{letter}").join("") }

// Gives one byte for each letter, so that the rules below can look at a place by its index.
fn without_accent(letter: Char) -> u8 { unicode.nfd("{letter}")[0] }

// The letters in `from..to` make one vowel sound.
data Vowel { from: Int, to: Int }

fn vowel_groups(letters: [Char], word: [u8]) -> List<Vowel> {
  var vowels = List<Vowel>()
  for at in 0..word.size {
    if not is_vowel(word, at) { continue }
    is_apart = letters[at] is 'ë' | 'ï' | 'ö' or begins_new_vowel(word, at)
    if vowels.last()?.to == at and not is_apart {
      vowels[vowels.size - 1].to += 1
    } else {
      vowels.push(Vowel { from: at, to: at + 1 })
    }
  }

  ends_in_lone_e = letters.last() == 'e' and vowels.last()?.from == word.size - 1
  if ends_in_lone_e and vowels.size > 1 and not has_syllabic_ending(word) { vowels.pop() }
  vowels
}

fn is_vowel(word: [u8], at: Int) -> Bool {
  (before, after) = (word[..at], word[at + 1..])
  is_before_vowel = after.first() is some('a' | 'e' | 'i' | 'o' | 'u')
  match word[at] {
    'a' | 'e' | 'i' | 'o' => true
    // The u is part of the consonant in "quiet", "guide" and "tongue".
    'u' => not (before.last() is some('q' | 'g') and is_before_vowel)
    // The y is a consonant in "year" and "beyond".
    'y' => not is_before_vowel or (at > 0 and before.last() is not some('a' | 'e' | 'o' | 'u'))
    else => false
  }
}

// Whether a vowel is said apart from the one before it, as in "li-on" but not "na-tion".
fn begins_new_vowel(word: [u8], at: Int) -> Bool {
  if at == 0 { return false }
  is_softened =
    at >= 3 and (word[at - 2] is 'c' | 's' | 't' | 'g' | 'x' or word[..at].ends_with("lli"))
  match (word[at - 1], word[at]) {
    ('i', 'a') => not is_softened or word[at..].starts_with("at")
    ('i', 'o' | 'u') => not is_softened
    ('i', 'e') =>
      not is_softened and (word[at..].starts_with("et") or word[at..].starts_with("en") and at > 3)
    ('e', 'o') => not is_softened or word[at - 2] == 't'
    ('u', 'a' | 'o') | ('y', 'a' | 'o') => true
    ('u', 'e') => word.get(at + 1) is some('l' | 'n' | 't')
    else => false
  }
}

// A last e is heard, after a fashion, in "gentle" and "acre".
fn has_syllabic_ending(word: [u8]) -> Bool {
  [.., consonant, 'l' | 'r', 'e'] = word else return false
  not is_vowel(word, word.size - 3) and consonant is not 'l' | 'r' | 'w'
}

// Where the consonants between two vowels are parted. The later syllable gets all that it can say.
fn cut_between(word: [u8], earlier: Vowel, later: Vowel) -> Int {
  consonants = word[earlier.to..later.from]
  if consonants.is_empty() or consonants == "x" or consonants == "ck" { return later.from }
  if later.from == word.size - 1 and has_syllabic_ending(word) {
    return if consonants.ends_with("ckl") { later.from - 1 } else { later.from - 2 }
  }

  for from in earlier.to..later.from {
    if onsets.words().any(onset => onset.bytes == word[from..later.from]) { return from }
  }

  later.from - 1
}
