// Every change that she can make to her poems and her words.
import extra/sortable
import ./desk
import ./history { arrive_at, change }
import ./rules/lexicon { SeenWord }
import ./rules/notebook { Line, Notebook, Place, Poem, SeenLine }
import ./rules/rhythm { Rhythm }
import ./rules/sounds { Sounds }
import ./saving

// Changes the poem that's open.
fn change_poem(make_change: pure fn(edit Poem), step: Text? = none) {
  id = desk.poem.id
  change(it => it.change_poem(id, make_change), step: step)
}

// Changes the line that's selected.
pub fn change_line(make_change: pure fn(edit Line), step: Text? = none) {
  (poem_id, line_id) = (desk.poem.id, desk.line.id)
  change(it => it.change_line(poem_id, line_id, make_change), step: step)
}

pub fn add_poem(title: Str, original: Str) {
  change(it => it.add_poem(title, original))
  poems = saving.notebook.poems
  arrive_at(Place { poem: poems[poems.size - 1].id })
}

// Returns false, and does nothing, if another tab has changed the poem since she saw it.
pub fn remove_poem(seen: Poem) -> Bool {
  if not change(it => it.remove_poem(seen)) { return false }
  arrive_at(Place { poem: desk.poem.id })
  true
}

// Returns the backup's readings that were left out, since hers differ.
pub fn take_in(backup: Notebook) -> Map<Text, Sounds> { change(it => it.take_in(backup)) }

pub fn type_title(title: Str) { change_poem(step: "title", it => it.title = title) }

pub fn add_line() {
  change_poem(it => it.add_line())
  lines = desk.poem.lines
  arrive_at(Place { poem: desk.poem.id, line: lines[lines.size - 1].id })
}

// The selection goes to the line that takes its place, or else to the last.
pub fn remove_line() {
  id = desk.line.id
  at = desk.poem.position_of(id) else return
  change_poem(it => it.remove_line(id))
  lines = desk.poem.lines
  arrive_at(Place { poem: desk.poem.id, line: lines[min(at, lines.size - 1)].id })
}

pub fn move_line(move: sortable.Move<Int>) {
  desk.select_line(move.id)
  change_poem(it => move.apply(edit it.lines, other => other.id))
}

pub fn set_rhythm(rhythm: Rhythm) { change_line(it => it.rhythm = rhythm) }

pub fn share_rhythm() {
  rhythm = desk.line.rhythm
  change_poem(it => for edit other in it.lines { other.rhythm = rhythm })
}

// Returns false, and does nothing, if another tab has changed the line since she saw it.
pub fn set_original(seen: SeenLine, original: Str, traced: Rhythm?) -> Bool {
  changed = Line { ..seen.line, original, rhythm: traced else seen.line.rhythm }
  change(it => {
    if not it.still_has(seen) { return false }
    it.change_line(seen.poem_id, seen.line.id, there => there = changed)
    true
  })
}

pub fn type_draft(text: Str) { change_line(step: "typing", it => it.draft = text) }

pub fn toggle_kept(wording: Str) {
  change_line(it => it.kept = if it.has_kept(wording) { none } else { Text(wording) })
}

// This and `forget` return false, and do nothing, if another tab has changed the word since she saw
// it.
pub fn correct(seen: SeenWord, sounds: Sounds) -> Bool {
  change(it => it.lexicon.revise(seen, sounds))
}

pub fn forget(seen: SeenWord) -> Bool { change(it => it.lexicon.revise(seen, none)) }

pub fn confirm(spellings: List<Text>) { change(it => it.lexicon.confirm(spellings)) }
