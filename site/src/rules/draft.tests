fn texts(draft: Str) -> List<Text> { read_draft(draft).wordings.map(wording => wording.text) }

test "every combination is spelled out, in the order it was typed" {
  expect texts("[the / a] [moon | sun] sets").join("; ")
    == "the moon sets; the sun sets; a moon sets; a sun sets"
}

test "an empty alternative leaves its words out, and leaves no stray space" {
  expect texts("so [very / ] far [away / ], then").join("; ")
    == "so very far away, then; so very far, then; so far away, then; so far, then"
}

test "brackets can be part of a word" {
  expect read_draft("moon[light / beam]").wordings.map(wording => wording.words[0]).join(" ")
    == "moonlight moonbeam"
}

test "each row is another wording, and one that's repeated is listed once" {
  expect texts("[cold / cold / still] water\n\nstill water\nice").join("; ")
    == "cold water; still water; ice"
}

test "a wording with no words isn't one" { expect texts(each("", " \n ", "[ / ]", "…")).is_empty() }

test "the words are those that are shown, even where a pasted mark turns into a space" {
  wording = read_draft("moon\u{feff}light").wordings[0]
  expect wording.text == "moon light" and wording.words == ["moon", "light"]
}

test "a bracket that's still being typed closes at the end of its row" {
  expect texts("the [moon / su\nnight").join("; ") == "the moon; the su; night"
}

test "a misplaced bracket or slash is pointed out" {
  expect texts("[a / [b / c]]") fails Problem.nested
  expect texts(each("a / b]", "[a] b]")) fails Problem.unopened
  expect texts("moon / sun") fails Problem.loose_slash
}

test "a draft is taken up to its limits, and refused past them" {
  ten = "[a/b/c/d/e/f/g/h/i/j] "
  expect texts(ten.repeat(3) + "[x/y]").size == 2000
  expect texts(ten.repeat(3) + "[x/y]\none more") fails Problem.too_many
  expect texts(ten.repeat(40)) fails Problem.too_many
  expect texts("é".repeat(160)).size == 1
  expect texts("é".repeat(161)) fails Problem.too_long
  expect texts("[a / bb]" + "c".repeat(159)) fails Problem.too_long
}

type Key = open | close | slash | space | row | letter

test "any keystrokes give wordings or advice" (keys: List<Key>) {
  typed = keys.map(key => Text(["[", "]", "/", " ", "\n", "a"][Int(key)])).join("")
  draft = read_draft(typed) catch _ { return }
  for wording in draft.wordings {
    expect wording.text.chars.all(letter => letter is 'a' | ' ')
    expect wording.words == words_in(wording.text)
  }
}
