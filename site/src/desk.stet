// The page's state. Other files read it here, and change it only through these functions.
import storage
import extra/sortable
import extra/undo
import ./saving
import ./rules/lexicon { SeenWord }
import ./rules/notebook { Line, Notebook, Place, Poem, SeenLine }
import ./rules/rhythm { Rhythm }
import ./rules/sifting { Sifting, sift_line }
import ./rules/sounds { Sounds }

// Each tab has its own place, and starts from the last that any tab had.
live last_place = storage.slot("place", Place {}, shows_notice: false)
var place = @last_place.value

pub live notebook = saving.notebook
pub live lexicon = saving.notebook.lexicon
pub live poem = saving.notebook.poem_or_first(@place.poem)
pub live line = @poem.line_or_first(@place.line)
pub live sifting = sift(@line)

// Every screen sifts a line through here, so none of them can leave her corrections out.
pub fn sift(given: Line) -> Sifting { sift_line(given, @lexicon) }

fn go_to(next: Place) {
  if next == @place { return }
  @place = next
  @last_place.set(next)
  end_step()
}

pub fn open_poem(id: Int) { go_to(Place { poem: id }) }

pub fn select_line(id: Int) { go_to(Place { poem: @poem.id, line: id }) }

// Goes up or down the poem, and stops at its ends.
pub fn step_line(steps: Int) {
  at = @poem.position_of(@line.id) else return
  select_line(@poem.lines[(at + steps).clamp(0, @poem.lines.size - 1)].id)
}

// Undo and Redo go to where a change was made, so that it can be seen. `arrival` is where she was
// just after the change that led to this notebook, and `departure` just before the next one.
data Snapshot { notebook: Notebook, arrival: Place, departure: Place }

var history = undo.History<Snapshot>.new(max_steps: 200)
var arrival = Place {}
var departure = Place {}

// Changes that have the same name, such as the keystrokes in one field, are undone together.
var open_step: Text? = none

pub live can_undo = @history.can_undo()
pub live can_redo = @history.can_redo()

fn snapshot() -> Snapshot {
  Snapshot { notebook: saving.notebook, arrival: @arrival, departure: @departure }
}

fn here() -> Place { Place { poem: @poem.id, line: @line.id } }

fn change<R: Owned>(make_change: pure fn(edit Notebook) -> R, step: Text? = none) -> R {
  saving.catch_up()
  before = Snapshot { ..snapshot(), departure: here() }
  outcome = saving.save(make_change)
  if saving.notebook == before.notebook { return outcome }
  if step is none or step != @open_step { @history.record(before) }
  @open_step = step
  @arrival = here()
  outcome
}

// Goes to where the last change can be seen.
fn arrive_at(next: Place) {
  go_to(next)
  @arrival = next
}

pub fn end_step() { @open_step = none }

// Changes the poem that's open.
fn change_poem(make_change: pure fn(edit Poem), step: Text? = none) {
  id = @poem.id
  change(it => it.change_poem(id, make_change), step: step)
}

// Changes the line that's selected.
pub fn change_line(make_change: pure fn(edit Line), step: Text? = none) {
  (poem_id, line_id) = (@poem.id, @line.id)
  change(it => it.change_line(poem_id, line_id, make_change), step: step)
}

pub fn add_poem(title: Str, original: Str) {
  change(it => it.add_poem(title, original))
  arrive_at(Place { poem: @notebook.poems[@notebook.poems.size - 1].id })
}

// Returns false, and does nothing, if another tab has changed the poem since she saw it.
pub fn remove_poem(seen: Poem) -> Bool {
  if not change(it => it.remove_poem(seen)) { return false }
  arrive_at(Place { poem: @poem.id })
  true
}

// Returns the backup's readings that were left out, since hers differ.
pub fn take_in(backup: Notebook) -> Map<Text, Sounds> { change(it => it.take_in(backup)) }

pub fn type_title(title: Str) { change_poem(step: "title", it => it.title = title) }

pub fn add_line() {
  change_poem(it => it.add_line())
  arrive_at(Place { poem: @poem.id, line: @poem.lines[@poem.lines.size - 1].id })
}

// The selection goes to the line that takes its place, or else to the last.
pub fn remove_line() {
  id = @line.id
  at = @poem.position_of(id) else return
  change_poem(it => it.remove_line(id))
  arrive_at(Place { poem: @poem.id, line: @poem.lines[min(at, @poem.lines.size - 1)].id })
}

pub fn move_line(move: sortable.Move<Int>) {
  select_line(move.id)
  change_poem(it => move.apply(edit it.lines, other => other.id))
}

pub fn set_rhythm(rhythm: Rhythm) { change_line(it => it.rhythm = rhythm) }

pub fn share_rhythm() {
  rhythm = @line.rhythm
  change_poem(it => for edit other in it.lines { other.rhythm = rhythm })
}

// Returns false, and does nothing, if another tab has changed the line since she saw it.
pub fn set_original(seen: SeenLine, original: Str, traced: Rhythm?) -> Bool {
  changed = Line { ..seen.line, original, rhythm: traced else seen.line.rhythm }
  change(it => {
    if not it.still_has(seen) { return false }
    it.change_line(seen.poem_id, seen.line.id, there => there = changed)
    true
  })
}

pub fn type_draft(text: Str) { change_line(step: "typing", it => it.draft = text) }

pub fn toggle_kept(wording: Str) {
  change_line(it => it.kept = if it.has_kept(wording) { none } else { Text(wording) })
}

pub fn see(spelling: Str) -> SeenWord { SeenWord { spelling, lexicon: @lexicon } }

// This and `forget` return false, and do nothing, if another tab has changed the word since she saw
// it.
pub fn correct(seen: SeenWord, sounds: Sounds) -> Bool {
  change(it => it.lexicon.revise(seen, sounds))
}

pub fn forget(seen: SeenWord) -> Bool { change(it => it.lexicon.revise(seen, none)) }

pub fn confirm(spellings: List<Text>) { change(it => it.lexicon.confirm(spellings)) }

pub fn go_back() {
  saving.catch_up()
  var now = snapshot()
  if @history.undo(edit now) { restore(now, now.departure) }
}

pub fn go_forward() {
  saving.catch_up()
  var now = snapshot()
  if @history.redo(edit now) { restore(now, now.arrival) }
}

fn restore(snapshot: Snapshot, shown: Place) {
  saving.save(it => it = snapshot.notebook)
  @arrival = snapshot.arrival
  @departure = snapshot.departure
  go_to(shown)
  end_step()
}

pub fn forget_history() {
  @history.clear()
  end_step()
}
