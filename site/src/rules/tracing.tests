// The ways that a word may be printed, and how many syllables are said for it.
table Printed | text: Str                    | syllables: Int {
  hangul      | "달빛"                       | 2
  decomposed  | "\u{1103}\u{1161}\u{11af}"   | 1
  old_vowel   | "\u{1103}\u{119e}\u{11af}이" | 2
  old_final   | "가\u{11eb}"                 | 1
  linked      | "冬至ㅅ달"                   | 3
  glossed     | "벽계수(碧溪水)야"           | 4
  read_out    | "靑山裏(청산리)"             | 3
  squared     | "나이[年歲]"                 | 2
  wide        | "명월（明月）이"             | 3
  long_gloss  | "일도창해(一到 滄海)"        | 4
  aside       | "(그리운)"                   | 3
  close_aside | "님(아)"                     | 2
  stopped     | "“마라.”"                    | 2
}

type Verse = List<Printed> where 1 <= it.size <= 8

test "a phrase has a cell for each syllable that's said, however it's printed" (verse: Verse) {
  said = verse.map(word => "{word.syllables}").join(" + ")
  for divider in [" ", " / "] {
    expect trace_rhythm(verse.map(word => word.text).join(divider))?.balance() == said
  }
}
