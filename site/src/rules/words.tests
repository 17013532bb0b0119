test "case and punctuation don't make a different word" {
  expect words_in("“Moon, MOON—'moon'--moon…”") == ["moon", "moon", "moon", "moon"]
  expect words_in("moon’s cafe\u{301} ri\u{ad}ver") == ["moon's", "café", "river"]
}

test "a hyphenated word is one word" {
  expect words_in("jade-green - sea & sky") == ["jade-green", "sea", "and", "sky"]
}

test "a number or an abbreviation is one word, but an ellipsis parts two words" {
  expect words_in("10,000 at 4:30 a.m.…so,then") == ["10,000", "at", "4:30", "a.m", "so", "then"]
}

test "nothing that would be said is dropped" {
  expect words_in("1984 달") == ["1984", "달"]
  expect words_in(" ?! ").is_empty()
}

test "a word can have an apostrophe or a stop beside its hyphen" {
  word = each("will-o'-the-wisp", "rock-'n'-roll", "u.s.-born")
  expect words_in("a {word}, a") == ["a", word, "a"]
}

test "brackets and emphasis inside a word don't make it another word" {
  expect words_in("(un)seen *un*seen un·seen stream(s)")
    == ["unseen", "unseen", "unseen", "streams"]
}

test "a dash beside a quotation mark still parts two words" {
  expect words_in(each("'go'--so", "go--'so'", "'go' - so", "go...-so", "'-go so-'"))
    == ["go", "so"]
}

test "whatever is typed for an apostrophe, it's the same word" {
  expect words_in("o{each("'", "’", "‘", "‛", "ʼ", "´", "`", "′", "＇")}er") == ["o'er"]
}

table Typed | text: Str           | word: Str {
  shouted   | "MOON"              | "moon"
  elided    | "O’er"              | "o'er"
  joined    | "jade\u{2011}green" | "jade-green"
  both      | "jack-o’-lantern"   | "jack-o'-lantern"
  accented  | "Cafe\u{301}"       | "café"
  soft      | "ri\u{ad}ver"       | "river"
  number    | "10,000"            | "10,000"
  korean    | "달빛"              | "달빛"
}

table Between | text: Str {
  space       | " "
  hard_space  | "\u{a0}"
  comma       | ", "
  dash        | "—"
  hyphens     | "--"
  ellipsis    | "…"
  quotes      | "’ ‘"
  bracket     | " ("
  question    | "?"
}

// The pause rule goes by these words, so a word that's found as two could have a pause inside it.
test "the words that are typed are found, whatever stands between them" (
  start: Between?,
  line: List<(Typed, Between)>,
) {
  text = line.map(((typed, between)) => "{typed.text}{between.text}").join("")
  expect words_in("{start?.text else ""}{text}") == line.map(((typed, _)) => Text(typed.word))
}

// None of these ends a word by itself. It takes a space, a dash or an ellipsis to do that.
table Inner   | text: Str {
  apostrophe  | "’"
  hyphen      | "-"
  stop        | "."
  open        | "("
  close       | ")"
  star        | "*"
  underscore  | "_"
  quote       | "\""
  open_quote  | "“"
  close_quote | "”"
  raised_dot  | "·"
}

// Two hyphens in a row would be a dash, and two stops an ellipsis, so those are typed once.
fn with_punctuation(runs: [List<Inner>]) -> Text {
  var word = "a"
  for run in runs {
    for inner in run {
      if not (inner is :hyphen | :stop and word.ends_with(inner.text)) { word.add(inner.text) }
    }

    word.add("b")
  }

  word
}

test "a word is found whole, whatever punctuation is inside it" (
  line: List<(List<List<Inner>>, Between)>,
) {
  found = words_in(line.map(((runs, between)) => with_punctuation(runs) + between.text).join(""))
  expect found.map(word => unicode.split_where(word, it => it is not 'a' | 'b').join(""))
    == line.map(((runs, _)) => "a{"b".repeat(runs.size)}")
}

fn seams_in(text: Str) -> List<Text> {
  split_words(text).seams.map(seam => seam.stop + (seam.mark?.text else ""))
}

test "several marks count as one, which is a break if any of them is" {
  expect seams_in("a ^ b~c~^d ^ ~ e~~f ^^ g") == ["^", "~", "^", "^", "~", "^", ""]
}

test "nothing counts before the first word or after the last" {
  expect seams_in(each("^ a b ~", "…~a b, ^", "—a b?")) == ["", ""]
  expect seams_in("^, ~").is_empty()
}

test "a mark parts what would otherwise be one word" {
  expect words_in("jade-^green o'~er 10,^000 (un)~seen").join(" ")
    == "jade green o er 10 000 un seen"
}

test "a stop or a hyphen that's inside a word or hangs on one is no stop" {
  expect seams_in("10,000 4:30 u.s.-born pre- and -post jade-^green")
    == ["", "", "", "", "", "", "^", ""]
}

table Stop    | typed: Str | shown: Str {
  nothing     | " "        | ""
  quotes      | "” (“"     | ""
  star        | " * "      | ""
  comma       | ", "       | ","
  wide_comma  | "， "      | ","
  semicolon   | ";"        | ";"
  colon       | ": "       | ":"
  full_stop   | ".” "      | "."
  outcry      | "! "       | "!"
  question    | "? "       | "?"
  both        | "?! "      | "?!"
  ellipsis    | "…"        | "…"
  dots        | "..."      | "…"
  em_dash     | "—"        | "—"
  en_dash     | " – "      | "–"
  bar         | "―"        | "―"
  hyphens     | "--"       | "—"
  lone_hyphen | " - "      | "–"
}

table Marks  | typed: Str | mark: Mark? {
  unmarked   | ""         | none
  caret      | "^"        | :break
  tilde      | "~"        | :join
  tildes     | "~ ~"      | :join
  mixed      | "~^~"      | :break
  wide_caret | "＾"       | :break
  wide_tilde | "～"       | :join
}

// The claims about breaks, joins and stops go by these seams.
test "the marks and stops that are typed are found, each after its own word" (
  start: Marks,
  line: List<(Typed, Marks, Stop, Marks)>,
) {
  var text = Text(start.typed), expected = List<Seam>()
  for at, (word, first, stop, second) in line {
    text.add("{word.text}{first.typed}{stop.typed}{second.typed}")
    mark = if second.mark is :break { second.mark } else { first.mark else second.mark }
    expected.push(if at == line.size - 1 { Seam {} } else { Seam { mark, stop: stop.shown } })
  }

  expect split_words(text) == Split { words: line.map(it => Text(it.0.word)), seams: expected }
}

// What can stand between an "&" and a word, and whether the two then touch.
table Beside  | typed: Str | touches: Bool {
  nothing     | ""         | true
  hyphen      | "-"        | true
  hard_hyphen | "\u{2011}" | true
  space       | " "        | false
  lone_hyphen | " - "      | false
  hyphens     | "--"       | false
  dash        | "—"        | false
  comma       | ","        | false
  ellipsis    | "…"        | false
  caret       | "^"        | false
}

test "an “&” makes one word of two that it touches, and is otherwise a word of its own" (
  first: Typed,
  rest: List<(Beside, Bool, Beside, Typed)>,
) {
  var text = Text(first.text), expected: List<Text> = [first.word]
  for (left, is_wide, right, next) in rest {
    text.add("{left.typed}{if is_wide { "＆" } else { "&" }}{right.typed}{next.text}")
    if left.touches and right.touches {
      expected[expected.size - 1].add("-and-{next.word}")
    } else {
      expected.extend(["and", next.word])
    }
  }

  expect words_in(text) == expected
}

test "an “&” parts no word, whatever punctuation is beside it" (
  left: List<Inner>,
  right: List<Inner>,
) {
  expect words_in(
    "{with_punctuation([left]).replace("b", "")}&{with_punctuation([right])[1..]}"
  ).size == 1
}

test "an “&” that has a word on only one side is a word of its own" {
  expect words_in("&c. a&&b b-&") == ["and", "c", "a", "and", "and", "b", "b", "and"]
}

test "an apostrophe or a full stop beside an “&” is spelled as it would be beside “-and-”" {
  expect words_in("rockin’&rollin’ U.S.-&-U.K. rock-'&'-roll")
    == words_in("rockin’-and-rollin’ U.S.-and-U.K. rock-'and'-roll")
}

test "no character is found as two words" {
  set_time_limit(2m)
  for code in 0..0x20000 {
    letter = Char.of(code) else continue
    expect words_in("{letter}").size <= 1
  }
}

table Whole | text: Str {
  nothing   | ""
  one       | "1"
  eleven    | "11"
  thousand  | "1,000"
}

// `upper` and `lower` are the numbers above and below the bar.
table Fraction | text: Str      | upper: Str | lower: Str {
  half         | "½"            | "1"        | "2"
  tenth        | "⅒"            | "1"        | "10"
  no_thirds    | "↉"            | "0"        | "3"
  raised       | "¹\u{2044}₂"   | "1"        | "2"
  raised_more  | "¹¹\u{2044}₂"  | "11"       | "2"
  one_over     | "⅟₁₆"          | "1"        | "16"
  slashed      | "1\u{2044}2"   | "1"        | "2"
  slashed_more | "11\u{2044}2"  | "11"       | "2"
  wide         | "１\u{2044}２" | "1"        | "2"
}

// Digits of the ordinary size run on into the number above the bar.
fn value_of(whole: Whole, fraction: Fraction) -> (Text, Text, Text) {
  if fraction is :slashed | :slashed_more | :wide {
    return ("", whole.text + fraction.upper, fraction.lower)
  }

  (whole.text, fraction.upper, fraction.lower)
}

test "a fraction is one word with its digits, and is spelled as no other number is" (
  between: Between,
) {
  var values = Map<Text, (Text, Text, Text)>()
  for whole in Whole.all {
    for fraction in Fraction.all {
      found = words_in("a{between.text}{whole.text}{fraction.text}{between.text}b")
      expect found.size == 3 and not found[1].chars.all(it => it.is_digit() or it == ',')
      value = value_of(whole, fraction)
      expect values.get_or_insert(found[1], value) == value
    }
  }
}

test "a fraction slash joins only numbers, and other raised digits are plain ones" {
  expect words_in("and\u{2044}or 1 \u{2044} 2 ½5 ½-moon １½ m²")
    == ["and", "or", "1", "2", "½5", "½-moon", "1½", "m2"]
}
