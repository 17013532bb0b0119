fn said(lexicon: Lexicon, spelling: Str) -> (Text, Bool) {
  word = lexicon.look_up(spelling)
  (sounds.notation(word.sounds), word.is_guess)
}

test "a correction replaces the guess until it's forgotten" {
  var lexicon = Lexicon()
  expect said(lexicon, "fire") == ("FIRE", true)
  lexicon.correct("fire", sounds.from_notation("FI-re"))
  expect said(lexicon, "fire") == ("FI-re", false)
  lexicon.forget("fire")
  expect said(lexicon, "fire") == ("FIRE", true)
}

test "confirming keeps each guess as it was, and leaves corrections alone" {
  var lexicon = Lexicon()
  lexicon.correct("fire", sounds.from_notation("FI-re"))
  lexicon.confirm(["fire", "water"])
  expect said(lexicon, "fire") == ("FI-re", false)
  expect said(lexicon, "water") == ("WA-ter", false)
  expect said(lexicon, "stone") == ("STONE", true)
}

test "a saved correction with no syllables isn't loaded" {
  expect json.try_decode<Lexicon>(`{"corrections":{"a":[{"text":"a","stress":"weak"}]}}`)
    is not none
  expect json.try_decode<Lexicon>(`{"corrections":{"a":[]}}`) is none
}

test "a correction doesn't reach the words that are built on its word" {
  var lexicon = Lexicon()
  lexicon.correct("fire", sounds.from_notation("FI-re"))
  expect said(lexicon, "fires") == ("FIRES", true)
  expect said(lexicon, "fire-lit") == ("FIRE-LIT", true)
}
