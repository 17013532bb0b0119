fn poem_of(id: Int, title: Str, drafts: [Str]) -> Poem {
  Poem { id, title, lines: drafts.map(draft => Line { id: 7, rhythm: Rhythm("Sw"), draft }) }
}

fn contents(notebook: Notebook) -> Text {
  notebook.poems
    .map(poem => "{poem.title}: {poem.lines.map(line => line.draft).join(" ")}")
    .join(", ")
}

test "another version of a poem is restored beside it, and the same one isn't" {
  var notebook = Notebook { poems: [poem_of(1, "Snow", ["white"])], lexicon: Lexicon() }
  _ = notebook.take_in(Notebook {
    poems: [
      poem_of(1, "Snow", ["cold"]),
      poem_of(2, "Snow", ["white"]),
      poem_of(3, "Frost", ["white"]),
    ],
    lexicon: Lexicon(),
  })

  expect contents(notebook) == "Snow: white, Snow: cold, Frost: white"
}

test "each restored line can be changed by itself, whatever ids the file gave" {
  var notebook = Notebook { poems: [poem_of(1, "Snow", ["white"])], lexicon: Lexicon() }
  _ = notebook.take_in(Notebook {
    poems: [poem_of(1, "Rain", ["soft", "gray"])],
    lexicon: Lexicon(),
  })

  rain = notebook.poems[1]
  notebook.change_line(rain.id, rain.lines[1].id, line => line.draft = "warm")
  expect contents(notebook) == "Snow: white, Rain: soft warm"
}

test "a backup reads back as it was, and adds nothing to its own notebook" (notebook: Notebook) {
  backup = json.decode<Notebook>(json.encode(notebook))
  expect backup == notebook
  var restored = notebook
  expect restored.take_in(backup).is_empty()
  expect restored == notebook
}
