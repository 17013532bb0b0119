// Where she's working, and the history of her changes.
import storage
import extra/undo
import ./saving
import ./rules/lexicon { SeenWord }
import ./rules/notebook { Line, Notebook, Place, Poem, SeenLine }
import ./rules/sifting { Sifting, sift_line }

// Each tab has its own place, and starts from the last that any tab had.
live last_place = storage.slot("place", Place {}, shows_notice: false)
var place = @last_place.value

pub live notebook = saving.notebook
pub live lexicon = saving.notebook.lexicon
pub live poem = saving.notebook.poem_or_first(@place.poem)
pub live line = @poem.line_or_first(@place.line)
pub live sifting = sift(@line)

// Every screen sifts a line through here, so none of them can leave her corrections out.
pub fn sift(given: Line) -> Sifting { sift_line(given, @lexicon) }

fn go_to(next: Place) {
  if next == @place { return }
  @place = next
  @last_place.set(next)
  end_step()
}

pub fn open_poem(id: Int) { go_to(Place { poem: id }) }

pub fn select_line(id: Int) { go_to(Place { poem: @poem.id, line: id }) }

// Goes up or down the poem, and stops at its ends.
pub fn step_line(steps: Int) {
  at = @poem.position_of(@line.id) else return
  select_line(@poem.lines[(at + steps).clamp(0, @poem.lines.size - 1)].id)
}

// Undo and Redo go to where a change was made, so that it can be seen. `arrival` is where she was
// just after the change that led to this notebook, and `departure` just before the next one.
data Snapshot { notebook: Notebook, arrival: Place, departure: Place }

var history = undo.History<Snapshot>.new(max_steps: 200)
var arrival = Place {}
var departure = Place {}

// Changes that have the same name, such as the keystrokes in one field, are undone together.
var open_step: Text? = none

pub live can_undo = @history.can_undo()
pub live can_redo = @history.can_redo()

fn snapshot() -> Snapshot {
  Snapshot { notebook: saving.notebook, arrival: @arrival, departure: @departure }
}

fn here() -> Place { Place { poem: @poem.id, line: @line.id } }

pub fn change<R: Owned>(make_change: pure fn(edit Notebook) -> R, step: Text? = none) -> R {
  saving.catch_up()
  before = Snapshot { ..snapshot(), departure: here() }
  outcome = saving.save(make_change)
  if saving.notebook == before.notebook { return outcome }
  if step is none or step != @open_step { @history.record(before) }
  @open_step = step
  @arrival = here()
  outcome
}

// Goes to where the last change can be seen.
pub fn arrive_at(next: Place) {
  go_to(next)
  @arrival = next
}

pub fn end_step() { @open_step = none }

pub fn see(spelling: Str) -> SeenWord { SeenWord { spelling, lexicon: @lexicon } }

pub fn go_back() {
  saving.catch_up()
  var now = snapshot()
  if @history.undo(edit now) { restore(now, now.departure) }
}

pub fn go_forward() {
  saving.catch_up()
  var now = snapshot()
  if @history.redo(edit now) { restore(now, now.arrival) }
}

fn restore(snapshot: Snapshot, shown: Place) {
  saving.save(it => it = snapshot.notebook)
  @arrival = snapshot.arrival
  @departure = snapshot.departure
  go_to(shown)
  end_step()
}

pub fn forget_history() {
  @history.clear()
  end_step()
}
