// All that's saved: the poems, and the corrections that they share.
import json { Json }
import unicode
import ./draft { identity_of }
import ./lexicon { Lexicon }
import ./rhythm { Rhythm }
import ./sounds { Sounds }
import ./tracing { Preset, trace_rhythm }

// `draft` is the English as it's typed, and `kept` is the wording that she has settled on.
pub data Line {
  key id: Int,
  original: Text = "",
  rhythm: Rhythm,
  draft: Text = "",
  kept: Text? = none,
}

// Its marks may be typed in another way, as in "the^sea" and "the ^ sea".
pub fn Line.has_kept(self, wording: Str) -> Bool {
  @kept is some(kept) and identity_of(kept) == identity_of(wording)
}

pub data Poem { key id: Int, title: Text, lines: List<Line> } where lines.size >= 1

pub data Notebook { poems: List<Poem>, lexicon: Lexicon } where poems.size >= 1
pub Notebook is Json

// Where she's working. Another tab may have removed the poem or the line, and then the first stands
// in for it.
pub data Place { poem: Int = 0, line: Int = 0 }
pub Place is Json

pub fn Notebook.poem_or_first(self, id: Int) -> Poem {
  @poems.first_where(poem => poem.id == id) else @poems[0]
}

pub fn Poem.line_or_first(self, id: Int) -> Line {
  @lines.first_where(line => line.id == id) else @lines[0]
}

// Counts from 0, and is none if the line has gone.
pub fn Poem.position_of(self, line_id: Int) -> Size? {
  @lines.find_where(line => line.id == line_id)
}

// Does nothing if the poem has gone.
pub fn Notebook.change_poem(edit self, id: Int, make_change: fn(edit Poem)) {
  claim identical(@lexicon, old @lexicon)

  if edit @poems.first_where(poem => poem.id == id) is some(poem) { make_change(edit poem) }
}

pub fn Notebook.change_line(edit self, poem_id: Int, line_id: Int, make_change: fn(edit Line)) {
  claim identical(@lexicon, old @lexicon)

  @change_poem(poem_id, poem => {
    if edit poem.lines.first_where(line => line.id == line_id) is some(line) {
      make_change(edit line)
    }
  })
}

// A line as she saw it. Its ids alone won't do, since another tab may delete it and use them again.
pub data SeenLine { poem_id: Int, line: Line }

pub fn Notebook.still_has(self, seen: SeenLine) -> Bool {
  @poems.any(poem => poem.id == seen.poem_id and poem.lines.has(seen.line))
}

// The new line has the last one's rhythm, which is the likeliest to be wanted.
pub fn Poem.add_line(edit self) {
  id = (@lines.map(line => line.id).max() else 0) + 1
  @lines.push(Line { id, rhythm: @lines[@lines.size - 1].rhythm })
}

// A poem's only line stays.
pub fn Poem.remove_line(edit self, id: Int) {
  at = @position_of(id) else return
  if @lines.size > 1 { @lines.remove(at) }
}

// Each row of the original becomes a line, with its phrases traced where they can be.
pub fn Notebook.add_poem(edit self, title: Str, original: Str) {
  claim identical(@lexicon, old @lexicon)
  claim (old @poems).is_prefix_of(@poems) and @poems.size == old @poems.size + 1

  var rows = original.lines().map(unicode.trim).filter(row => not row.is_empty())
  if rows.is_empty() { rows.push("") }
  lines = List.filled_by(rows.size, at => Line {
    id: at + 1,
    original: rows[at],
    rhythm: trace_rhythm(rows[at]) else Rhythm(Preset.short_half.pattern),
  })

  @poems.push(Poem { id: @new_poem_id(), title: unicode.trim(title), lines })
}

fn Notebook.new_poem_id(self) -> Int { (@poems.map(poem => poem.id).max() else 0) + 1 }

// Returns false if the poem is no longer as she saw it. A blank poem takes the place of the last
// one, and the corrections stay, whatever poems go.
pub fn Notebook.remove_poem(edit self, seen: Poem) -> Bool {
  claim identical(@lexicon, old @lexicon)
  claim result == (old @poems).has(seen)
  claim every poem in old @poems { poem == seen or @poems.has(poem) }

  at = @poems.find(seen) else return false
  if @poems.size == 1 { @add_poem("", "") }
  @poems.remove(at)
  true
}

pub fn Poem.name(self) -> Str {
  if @title.is_blank() { "Untitled" } else { @title }
}

// Brings in the poems and the corrections of a backup that aren't here, and replaces nothing.
// Returns the backup's readings that were left out, which she has to be shown.
pub fn Notebook.take_in(edit self, backup: Notebook) -> Map<Text, Sounds> {
  claim every spelling, hers in old @lexicon.corrections {
    @lexicon.corrections.get(spelling) == hers
  }

  claim every spelling: Text {
    (old @lexicon.corrections).has(spelling)
      or @lexicon.corrections.get(spelling) == backup.lexicon.corrections.get(spelling)
  }

  claim (old @poems).is_prefix_of(@poems)

  // Afterward, she says each of the backup's words as it does, or else is told that she doesn't.
  claim every spelling, theirs in backup.lexicon.corrections {
    @lexicon.corrections.get(spelling) == theirs or result.get(spelling) == theirs
  }

  // She's told only of words that both have, and that differ.
  claim every spelling, theirs in result {
    backup.lexicon.corrections.get(spelling) == theirs
      and (old @lexicon.corrections).get(spelling) is some(hers)
      and hers != theirs
  }

  for poem in backup.poems {
    // A file can be edited by hand, so its ids aren't trusted.
    var lines = poem.lines
    for at in 0..lines.size { lines[at].id = at + 1 }
    if @poems.any(here => here.title == poem.title and are_alike(here.lines, lines)) { continue }
    @poems.push(Poem { id: @new_poem_id(), title: poem.title, lines })
  }

  @lexicon.take_in(backup.lexicon)
}

fn are_alike(some_lines: [Line], others: [Line]) -> Bool {
  some_lines.map(line => Line { ..line, id: 0 }) == others.map(line => Line { ..line, id: 0 })
}
