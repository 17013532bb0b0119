import ./draft { Part, Rivals, read_draft, texts }
import ./words { words_in }

test "an alternative that's repeated is offered once" {
  slots = read_draft("[cold / cold / still] [water / water]").choices
  expect slots.map(slot => slot.alternatives.map(it => it.text).join(" ")) == ["cold still"]
}

test "brackets can be part of a word" {
  expect read_draft("moon[light / beam]").wordings.map(wording => wording.words[0]).join(" ")
    == "moonlight moonbeam"
}

test "a space just inside a bracket parts the words, whichever alternative is picked" {
  expect texts("the moon[ is / ] rising") == ["the moon is rising", "the moon rising"]
  expect texts(each("the[ full / pale] moon", "the [full / pale ]moon"))
    == ["the full moon", "the pale moon"]
}

test "a space beside a slash counts for nothing, even if it's beside a bracket too" {
  expect texts("[un / ]seen") == ["unseen", "seen"]
  expect texts("moon[ / light] falls") == ["moon falls", "moonlight falls"]
}

test "a bracket that's still being typed closes at the end of its row" {
  expect texts("the [moon / su\nnight").join("; ") == "the moon; the su; night"
}

test "a misplaced bracket or slash is pointed out" {
  expect texts("[a / [b / c]]") fails Problem.nested
  expect texts(each("a / b]", "[a] b]")) fails Problem.unopened
  expect texts("moon / sun") fails Problem.loose_slash
}

type Key = open | close | slash | space | row | letter

test "any keystrokes give wordings or advice" (keys: List<Key>) {
  typed = keys.map(key => Text(["[", "]", "/", " ", "\n", "a"][Int(key)])).join("")
  draft = read_draft(typed) catch _ { return }
  for wording in draft.wordings {
    expect wording.text.chars.all(letter => letter is 'a' | ' ')
    expect wording.words == words_in(wording.text)
  }
}

table Spacing | text: Str {
  tight       | ""
  space       | " "
  wide        | " \t "
  hard        | "\u{a0}"
}

// A pair of brackets, with what's typed just inside them, beside each slash and after them.
data Pair {
  rivals: Rivals,
  opening: Spacing,
  by_slash: Spacing,
  closing: Spacing,
  after: Spacing,
  then: Part,
}

type Pairs = List<Pair> where 1 <= it.size <= 3

fn Pair.typed(self) -> Text {
  inside = @rivals.map(part => part.text).join("{@by_slash.text}/{@by_slash.text}")
  "[{@opening.text}{inside}{@closing.text}]{@after.text}{@then.text}"
}

// A space counts if it has a bracket on one side of it and text on the other.
fn Pair.model(self, picked: Part) -> Text {
  before = if @opening != :tight and @rivals[0] != :nothing { " " } else { "" }
  is_spaced = @closing != :tight and @rivals[@rivals.size - 1] != :nothing
  "{before}{picked.text}{if is_spaced or @after != :tight { " " } else { "" }}{@then.text}"
}

test "words are parted just where a space was typed, unless it's beside a slash" (pairs: Pairs) {
  var lines: List<Text> = ["moon"]
  for pair in pairs {
    lines = lines.flat_map(start => pair.rivals.map(picked => start + pair.model(picked)))
  }

  expected = Set.of(lines.map(line => line.words().list().join(" "))).keys()
  expect texts("moon" + pairs.map(pair => pair.typed()).join("")) == expected
}
