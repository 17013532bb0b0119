import ./words

fn said(lexicon: Lexicon, spelling: Str) -> (Text, Bool) {
  word = lexicon.look_up(spelling)
  (sounds.notation(word.sounds), word.is_guess)
}

test "a correction replaces the guess until it's forgotten" {
  var lexicon = Lexicon()
  expect said(lexicon, "fire") == ("FIRE", true)
  lexicon.correct("fire", sounds.from_notation("FI-re"))
  expect said(lexicon, "fire") == ("FI-re", false)
  lexicon.forget("fire")
  expect said(lexicon, "fire") == ("FIRE", true)
}

test "confirming keeps each guess as it was, and leaves corrections alone" {
  var lexicon = Lexicon()
  lexicon.correct("fire", sounds.from_notation("FI-re"))
  lexicon.confirm(["fire", "water"])
  expect said(lexicon, "fire") == ("FI-re", false)
  expect said(lexicon, "water") == ("WA-ter", false)
  expect said(lexicon, "stone") == ("STONE", true)
}

test "a saved correction with no syllables isn't loaded" {
  expect json.try_decode<Lexicon>(`{"corrections":{"a":[{"text":"a","stress":"weak"}]}}`)
    is not none
  expect json.try_decode<Lexicon>(`{"corrections":{"a":[]}}`) is none
}

fn saying(given: [(Text, Text)]) -> Lexicon {
  var lexicon = Lexicon()
  for (spelling, notation) in given { lexicon.correct(spelling, sounds.from_notation(notation)) }
  lexicon
}

test "a correction doesn't reach the words that are built on its word without a hyphen" {
  lexicon = saying([("fire", "FI-er")])
  expect said(lexicon, "fires") == ("FIRES", true)
  expect said(lexicon, "fire's") == ("FIRE'S", true)
  expect said(lexicon, "firelight") == ("FIRE-~light", true)
}

test "a hyphenated word follows its parts, and is a guess while any of them is" {
  lexicon = saying([("fire", "FI-er"), ("lit", "~lit")])
  expect said(lexicon, "fire-lit") == ("FI-er-~lit", false)
  expect said(lexicon, "camp-fire") == ("CAMP-FI-er", true)
  expect said(lexicon, "fire-on-fire") == ("FI-er-~on-FI-er", true)
}

test "a part takes only the word that's spelled just as it is" {
  lexicon = saying([("o", "OH"), ("u", "YOU"), ("u.s", "YOU-ESS"), ("9", "NINE"), ("me-not", "X")])
  spelling = each("will-o'-the-wisp", "u.s.-born", "9%-off", "9,000-year", "forget-me-not", "me")
  expect lexicon.look_up(spelling) == Lexicon().look_up(spelling)
}

test "a part can have an apostrophe, a comma or a symbol in it" {
  lexicon = saying([("ne'er", "NE-er"), ("1,000", "THOU-sand"), ("$5", "FIVE-BUCKS")])
  expect said(lexicon, "ne'er-1,000-$5") == ("NE-er-THOU-sand-FIVE-BUCKS", false)
}

test "a part with nothing to say adds no syllable, and no doubt" {
  spelling = words.words_in(each("fire-.-fire", "fire-*-fire"))[0]
  expect said(saying([("fire", "FI-er")]), spelling) == ("FI-er-FI-er", false)
}

test "a correction to the whole word comes before its parts, until it's forgotten" {
  var lexicon = saying([("fire-lit", "fire-LIT"), ("fire", "FI-er"), ("lit", "LIT")])
  expect said(lexicon, "fire-lit") == ("fire-LIT", false)
  lexicon.forget("fire-lit")
  expect said(lexicon, "fire-lit") == ("FI-er-LIT", false)
}

test "confirming keeps what her parts made of a word, and saves none that they settle" {
  var lexicon = saying([("fire", "FI-er"), ("lit", "LIT")])
  lexicon.confirm(["camp", "camp-fire", "fire-lit"])
  expect lexicon.corrections.keys() == ["fire", "lit", "camp", "camp-fire"]
  expect said(lexicon, "camp-fire") == ("CAMP-FI-er", false)
}

// What a word can be built from, and how each is guessed in a hyphenated word.
table Part | spelling: Str | guessed: Str {
  fire     | "fire"        | "FIRE"
  owned    | "fire's"      | "FIRE'S"
  emerald  | "emerald"     | "EM-er-~ald"
  small    | "o"           | "~o"
  dotted   | "jr.'s"       | "JR'S"
  percent  | "9%"          | "~9-per-CENT"
  korean   | "달빛"        | "~달-~빛"
}

type Parts = List<Part> where 1 <= it.size <= 3
type Reading = Int where 0 <= it <= 2
type Step = correct(Parts, Reading) | confirm(Parts, Parts) | forget(Parts)

const readings: List<Text> = ["ONE", "a-TWO", "~and-a-THREE"]

fn spelled(parts: [Part]) -> Text { parts.map(part => part.spelling).join("-") }

// The model never splits a word or guesses one, and keeps her corrections as notation.
fn said_by_model(hers: Map<Text, Text>, parts: [Part]) -> (Text, Bool) {
  if hers.get(spelled(parts)) is some(whole) { return (whole, false) }
  notation = parts.map(part => hers.get(part.spelling) else Text(part.guessed)).join("-")
  (notation, parts.any(part => not hers.has(part.spelling)))
}

test "words are said as a plain model says them, whatever she does" (
  steps: List<Step>,
  asked: Parts,
) {
  var lexicon = Lexicon(), hers = Map<Text, Text>()
  for step in steps {
    match step {
      :correct(parts, reading) => {
        lexicon.correct(spelled(parts), sounds.from_notation(readings[reading]))
        hers[spelled(parts)] = readings[reading]
      }
      :confirm(first, second) => {
        lexicon.confirm([spelled(first), spelled(second)])
        shown = [first, second].map(parts => (spelled(parts), said_by_model(hers, parts)))
        for (spelling, (notation, is_guess)) in shown {
          if is_guess { hers[spelling] = notation }
        }
      }
      :forget(parts) => {
        lexicon.forget(spelled(parts))
        hers.swap_remove(spelled(parts))
      }
    }

    expect said(lexicon, spelled(asked)) == said_by_model(hers, asked)
    expect lexicon.corrections.keys().sorted() == hers.keys().sorted()
  }
}

table Piece | text: Str {
  hyphen    | "-"
  stop      | "."
  comma     | ","
  elision   | "'"
  percent   | "%"
  plural    | "s"
  ending    | "ing"
  fire      | "fire"
  korean    | "달"
}

test "the parts that she hasn't corrected are guessed as the whole word would be" (
  before: List<Piece>,
  after: List<Piece>,
) {
  spelling = "{before.map(it => it.text).join("")}-moon-{after.map(it => it.text).join("")}"
  expect saying([("moon", "MOON")]).look_up(spelling).sounds == guess(spelling)
}
