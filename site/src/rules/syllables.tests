test "ordinary words are cut where a dictionary cuts them, or close by" {
  words = """
    stream stone the eye tongue wa-ter moun-tain gen-tle tick-le li-on na-tion qui-et be-yond
    yel-low ra-di-ant pre-cious cru-el chil-dren pock-et ca-fé na-ïve friend hmm
    """
  for expected in words.words() {
    expect split(expected.replace("-", "")).join("-") == expected
  }
}

test "the parts of any text spell it, and none is empty" (word: Text) {
  parts = split(word)
  expect parts.join("") == word
  expect word.is_empty() or parts.all(part => not part.is_empty())
}

type Letter = a | e | i | o | u | y | l | t | q | g | x | r

test "the same goes for any run of the letters that have rules" (letters: List<Letter>) {
  word = letters.map(letter => letter.name).join("")
  parts = split(word)
  expect parts.join("") == word
  expect word.is_empty() or parts.all(part => not part.is_empty())
}
