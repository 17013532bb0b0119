// All that's saved: the poems, and the corrections that they share.
import json { Json }
import ./lexicon { Lexicon }
import ./rhythm { Rhythm }

// `draft` is the English as it's typed, and `kept` is the wording that she has settled on.
pub data Line {
  key id: Int,
  original: Text = "",
  rhythm: Rhythm,
  draft: Text = "",
  kept: Text? = none,
}

pub data Poem { key id: Int, title: Text, lines: List<Line> } where lines.size >= 1

pub data Notebook { poems: List<Poem>, lexicon: Lexicon } where poems.size >= 1
pub Notebook is Json

// Where she's working. Another tab may have removed the poem or the line, and then the first stands
// in for it.
pub data Place { poem: Int = 0, line: Int = 0 }

pub fn Notebook.poem_or_first(self, id: Int) -> Poem {
  @poems.first_where(poem => poem.id == id) else @poems[0]
}

pub fn Poem.line_or_first(self, id: Int) -> Line {
  @lines.first_where(line => line.id == id) else @lines[0]
}

// Does nothing if the poem has gone.
pub fn Notebook.change_poem(edit self, id: Int, make_change: fn(edit Poem)) {
  if edit @poems.first_where(poem => poem.id == id) is some(poem) { make_change(edit poem) }
}

pub fn Notebook.change_line(edit self, poem_id: Int, line_id: Int, make_change: fn(edit Line)) {
  @change_poem(poem_id, poem => {
    if edit poem.lines.first_where(line => line.id == line_id) is some(line) {
      make_change(edit line)
    }
  })
}

// The new line has the last one's rhythm, which is the likeliest to be wanted.
pub fn Poem.add_line(edit self) {
  id = (@lines.map(line => line.id).max() else 0) + 1
  @lines.push(Line { id, rhythm: @lines[@lines.size - 1].rhythm })
}

// A poem's only line stays.
pub fn Poem.remove_line(edit self, id: Int) {
  at = @lines.find_where(line => line.id == id) else return
  if @lines.size > 1 { @lines.remove(at) }
}
