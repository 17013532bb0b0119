// The page's guess at how a word is said, from a short list of words and from English spelling.
import ./sounds { Sound, Sounds, Stress }
import ./syllables
import ./words { is_said_symbol }

const known_words_file: Str = embed "known_words.txt"
const known_words = read_known_words(known_words_file)

// Endings that leave a word's stress where it was.
const light_endings = "ness less ful ly ment ship"

// Words that often begin a compound. Most hide a silent e in it, as in "something".
const compound_starts = "some fire home stone lake life love pine rose wave time grave snow wild"

// Words that often end a compound, as in "moonlight", and keep some stress there.
const compound_endings = "light beam fall rise side time where thing land ward song flake drop"

const weak_prefixes = "be de re pre pro un dis mis ex em en con com for"

// Endings that put the stress on the syllable just before them.
const stress_before = "tion sion cian cious tious gious cial tial cient ic ics"

const inner_punctuation = ascii_set("-.,:")

// Expects a word in lower case, with plain apostrophes.
pub fn guess(word: Str) -> Sounds {
  Sounds.of(guess_within(word)) else [Sound { text: word, stress: :either }]
}

// The guess at some of a word. It can be silent, as the full stop is in "a-.-b".
pub fn guess_within(word: Str) -> List<Sound> {
  // The ending of "Jr.'s" belongs to the part before its stop.
  closed_up = word.replace(".'", "'")
  set_off = set_off_symbols(closed_up)
  parts = set_off.split_in(inner_punctuation).filter(part => not part.is_empty())
  parts.flat_map(guess_part)
}

// Makes each said symbol a part of its own, which gives it a syllable.
fn set_off_symbols(word: Str) -> Text {
  word.char_list()
    .map(character => if is_said_symbol(character) { "-{character}-" } else { "{character}" })
    .join("")
}

fn read_known_words(file: Str) -> Map<Text, Text> {
  var words = Map<Text, Text>()
  for line in file.lines().filter(line => not line.starts_with("#")) {
    for entry in line.words() {
      words[entry.replace("-", "").replace("~", "").lower_ascii()] = entry
    }
  }

  words
}

fn guess_part(word: Str) -> List<Sound> {
  if known_words.get(word) is some(notation) { return sounds.from_notation(notation) }
  if word == "%" { return sounds.from_notation("per-CENT") }

  // Nothing can be told of a number, a symbol or another script, except that Hangul has a block to
  // a syllable.
  if not syllables.has_vowel(word) and not word.chars.all(letter => letter is 'a'..='z' | '\'') {
    return word.char_list().map(letter => Sound { text: "{letter}", stress: :either })
  }

  guess_inflected(word) else guess_compound(word) else guess_suffixed(word) else guess_stem(word)
}

// An ending such as -s or -ed is a syllable only after certain sounds.
fn guess_inflected(word: Str) -> List<Sound>? {
  if stem_before(word, "'s") is some(stem) {
    return with_ending(stem, "'s", is_syllable: ends_in_any(stem, "s x z ch sh ce se ge"))
  }

  for ending in ["er", "est"] {
    if stem_before(word, ending) is some(stem) and stem.ends_with("i") and stem.size > 3 {
      return with_ending(stem, ending, is_syllable: true)
    }
  }

  // The l of "tumble" is no longer a syllable in "tumbling".
  if stem_before(word, "ling") is some(stem) and ends_in_any(stem, "b c d f g k p t z") {
    return with_ending(stem, "ling", is_syllable: true)
  }

  if stem_before(word, "ing") is some(stem) { return with_ending(stem, "ing", is_syllable: true) }
  if stem_before(word, "ed") is some(stem) and not stem.ends_with("e") {
    return with_ending(stem, "ed", is_syllable: ends_in_any(stem, "t d"))
  }

  if stem_before(word, "es") is some(stem) and ends_in_any(stem, "s x z ch sh c g i") {
    return with_ending(stem, "es", is_syllable: not stem.ends_with("i"))
  }

  stem = try stem_before(word, "s")
  if ends_in_any(stem, "s u i") { none } else { with_ending(stem, "s", is_syllable: false) }
}

fn guess_compound(word: Str) -> List<Sound>? {
  for start in compound_starts.words() {
    rest = word.strip_prefix(start) else continue
    if rest.size < 3 or not syllables.has_vowel(rest) or is_one_of(rest, light_endings) { continue }
    var after = guess_part(rest)
    after[0].stress = :either
    return [Sound { text: start, stress: :strong }] + after
  }

  none
}

fn guess_suffixed(word: Str) -> List<Sound>? {
  for ending in "{light_endings} {compound_endings}".words() {
    stem = stem_before(word, ending) else continue
    if stem.size < 3 or is_one_of(stem, weak_prefixes) { continue }
    before = guess_respelled(stem)
    is_light = is_one_of(ending, light_endings) and before.last()?.stress != Stress.weak
    return stressed(before)
      + [Sound { text: ending, stress: if is_light { :weak } else { :either } }]
  }

  none
}

fn stem_before(word: Str, ending: Str) -> Str? {
  stem = try word.strip_suffix(ending)
  if stem.size >= 2 and syllables.has_vowel(stem) { stem } else { none }
}

fn with_ending(stem: Str, ending: Str, is_syllable: Bool) -> List<Sound> {
  var found = guess_respelled(stem, may_lack_e: ending is "ed" | "es" | "ing")
  if is_syllable {
    return stressed(found) + [Sound { text: ending, stress: :weak }]
  }

  found[found.size - 1].text += ending
  found
}

// An ending can change its stem's spelling, as in "arrived" and "replies". This guesses the word
// that the stem came from, and gives it back the stem's letters.
fn guess_respelled(stem: Str, may_lack_e: Bool = false) -> List<Sound> {
  is_like_trembl = stem.size > 3 and ends_in_any(stem, "bl cl dl fl gl kl pl tl zl")
  if may_lack_e and (is_like_trembl or known_words.has("{stem}e")) {
    return with_last_letter(guess_part("{stem}e"), "")
  }

  if stem.strip_suffix("i") is some(start) { return with_last_letter(guess_part("{start}y"), "i") }
  guess_part(stem)
}

fn with_last_letter(take found: List<Sound>, letter: Str) -> List<Sound> {
  edit last = found[found.size - 1]
  last.text = "{last.text[..last.text.size - 1]}{letter}"
  found
}

// A small word gains a stress when something is added to it, as in "willing".
fn stressed(take found: List<Sound>) -> List<Sound> {
  if found.size == 1 { found[0].stress = :strong }
  found
}

// English alternates, so a syllable that's an even number away from the main stress can take one.
fn guess_stem(word: Str) -> List<Sound> {
  parts = syllables.split(word)
  main = main_stress(word, parts)
  List.filled_by(parts.size, at => {
    stress: Stress = if at == main {
      :strong
    } else if (at - main) % 2 == 0 {
      :either
    } else {
      :weak
    }

    Sound { text: parts[at], stress }
  })
}

fn main_stress(word: Str, parts: [Text]) -> Int {
  if parts.size == 1 { return 0 }
  if ends_in_any(word, stress_before) { return parts.size - 2 }
  if parts.size <= 3 and is_one_of(parts[0], weak_prefixes) { return 1 }
  if parts.size <= 3 and has_hidden_prefix(word, parts[0]) { return 1 }
  max(0, parts.size - 3)
}

// The cut doesn't fall at the end of the prefix in "despair" or "unknown".
fn has_hidden_prefix(word: Str, first: Str) -> Bool {
  word.starts_with("un") or (first is "des" | "res" | "bes" and not word[3..].starts_with("s"))
}

fn is_one_of(word: Str, choices: Str) -> Bool { choices.words().any(choice => choice == word) }

fn ends_in_any(word: Str, endings: Str) -> Bool {
  endings.words().any(ending => word.ends_with(ending))
}
