import ./words { words_in }

fn expect_guesses(notations: Str) {
  for expected in notations.words() {
    word = expected.replace("-", "").replace("~", "").lower_ascii()
    expect sounds.notation(guess(word)) == expected
  }
}

test "small words are weak or bend, and other single syllables are strong" {
  expect_guesses("the of ~you ~in MOON STREAM SING RED BRING ~this")
}

test "“'Tis” bends to the line, as the word list says" {
  expect sounds.notation(guess(words_in("'Tis")[0])) == "~tis"
}

test "an ending is a syllable only where it's heard" {
  expect_guesses("WAVES BRANCH-es ROS-es WALKED WAIT-ed FLOW-ing SKIES MOON'S TREM-bled BLEED")
}

test "an ending leaves the stress on its stem" {
  expect_guesses("ar-RIVED re-PLIES LONE-ly LONE-li-~ness EA-si-~ly MOON-~light RIV-ers WILL-ing")
}

test "an ending can add a syllable to a vowel, or take one from an l" {
  expect_guesses("HAP-pi-er EA-si-est TUMB-ling")
}

test "a silent e stays silent inside a compound" {
  expect_guesses("SOME-~thing SOME-~day FIRE-~flies HOME-less LOVE-ly")
}

test "prefixes and Latin endings move the stress" {
  expect_guesses("re-TURN de-LIGHT des-PAIR re-MEM-ber re-FLEC-tion e-TER-ni-~ty MOUN-tain")
}

test "each half of a hyphenated word is guessed" {
  expect sounds.notation(guess("jade-green")) == "JADE-GREEN"
}

test "Hangul has a syllable to a block, and no stress" {
  expect sounds.notation(guess("아리랑")) == "~아-~리-~랑"
}

test "every entry of the word list is guessed as it's written" {
  for word, notation in known_words { expect sounds.notation(guess(word)) == notation }
}

test "every entry of the word list is spelled as it will be looked up" {
  for word, _ in known_words { expect words_in(word) == [word] }
}

type Piece = a | be | i | y | e | l | t | s | es | ed | ing | ly | light | tion | des

test "a guess spells its word, however the endings pile up" (pieces: List<Piece>) {
  word = pieces.map(piece => piece.name).join("")
  expect guess(word).map(sound => sound.text).join("") == word
}

test "any text gets a guess" (word: Text) { expect guess(word).size >= 1 }
