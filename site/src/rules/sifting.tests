import unicode
import ./scan { Syllable }

fn fitted(draft: Str) -> List<Syllable> {
  sifting = sift_line(Line { id: 1, rhythm: Rhythm("eee|eeee"), draft }, Lexicon())
  sifting.standing()?.fit.syllables else []
}

// What a word can be built from, and how many syllables each is guessed to have.
table Part | typed: Str | read: Str | syllables: Int {
  letters  | "Moon"     | "moon"    | 1
  digit    | "9"        | "9"       | 1
  korean   | "달"       | "달"      | 1
  percent  | "%"        | "%"       | 2
  wide     | "％"       | "%"       | 2
  degree   | "°"        | "°"       | 1
  plus     | "+"        | "+"       | 1
  equals   | "="        | "="       | 1
  at       | "@"        | "@"       | 1
  number   | "#"        | "#"       | 1
  dollar   | "$"        | "$"       | 1
  won      | "￦"       | "₩"       | 1
}

table Between | text: Str {
  space       | " "
  comma       | ", "
  dash        | "—"
  ellipsis    | "…"
  quotes      | "” “"
  star        | " * "
}

type Symbol = Part where it is not :letters | :digit | :korean
data Token { before: Part?, symbol: Symbol, after: Part?, then: Between }
type Tokens = List<Token> where 1 <= it.size <= 8

fn Token.parts(self) -> List<Part> { [@before, some(@symbol), @after].filter_map(part => part) }

// The claims go on from here: each of these syllables needs a cell, and no pause parts a word.
test "every said symbol is fitted, as part of the word that it touches" (tokens: Tokens) {
  draft = tokens.map(token => token.parts().map(part => part.typed).join("") + token.then.text)
  expected = tokens.flat_map(token => {
    word = token.parts().map(part => part.read).join("")
    List.filled_by(token.parts().sum(part => part.syllables), at => (word, Int(at), true))
  })

  expect fitted(draft.join("")).map(it => (it.word, it.position, it.is_guess)) == expected
}

test "every currency sign adds a syllable, before a word, after one or alone" {
  for range in (unicode.category_ranges("Sc") else panic("it's a category")).chunks(2) {
    for code in range[0]..=range[1] {
      sign = Char(code)
      expect fitted("{sign}5 moon{sign} {sign}").map(it => it.position) == [0, 1, 0, 1, 0]
    }
  }
}

test "a character that stands for a symbol and a letter is read as those" {
  expect fitted("9℃").map(it => it.text) == ["9", "°", "c"]
}

test "other symbols are silent" {
  for symbol in "*^~<>\\_§©×±‰→♪".chars {
    expect fitted("{symbol}5 moon{symbol} {symbol}").map(it => it.word) == ["5", "moon"]
  }
}
