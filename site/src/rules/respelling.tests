import ./sounds { from_notation, notation }

test "a syllable is cut between letters, and never at its ends" {
  var word = from_notation("CAFÉS")
  split_sound(edit word, 0, each(0, 5))
  expect notation(word) == "CAFÉS"
  split_sound(edit word, 0, 4)
  expect notation(word) == "CAFÉ-s"
}

test "joined syllables keep the heavier stress" {
  var word = from_notation("EM-er-~ald")
  join_sounds(edit word, 1)
  expect notation(word) == "EM-~erald"
  join_sounds(edit word, 1)
  join_sounds(edit word, 0)
  expect notation(word) == "EMERALD"
}

test "typed syllables keep the stresses that were there" {
  expect notation(respell(" Nine-teen  oh--one-", from_notation("A-~b"))) == "NINE-~teen-oh-one"
  expect respell(" - ", []).is_empty()
}
