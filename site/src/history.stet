// Undo and Redo, which take her to where a change was made so that she can see it.
import extra/undo
import ./desk
import ./rules/notebook { Notebook, Place }
import ./saving

// Where she was just before a change, and just after it. Undo goes to the one, and Redo the other.
data Step { departure: Place = Place {}, arrival: Place = Place {} }

// A notebook, with the step that led to it.
data Snapshot { notebook: Notebook, step: Step }

var snapshots = undo.History<Snapshot>.new(max_steps: 200)
var last_step = Step {}

// Changes that have the same name, such as the keystrokes in one field, are undone together.
var open_step: Text? = none

pub live can_undo = @snapshots.can_undo()
pub live can_redo = @snapshots.can_redo()

// Saves a change, and makes it a step unless it changed nothing.
pub fn change<R: Owned>(make_change: pure fn(edit Notebook) -> R, step: Text? = none) -> R {
  before = latest()
  departure = desk.here()
  outcome = saving.save(make_change)
  if saving.notebook == before.notebook { return outcome }
  if step is none or step != @open_step {
    @snapshots.record(before)
    @last_step = Step { departure, arrival: desk.here() }
  }

  @open_step = step
  outcome
}

// Goes to where the last change can be seen, if that isn't where it was made.
pub fn arrive_at(next: Place) {
  desk.go_to(next)
  @last_step.arrival = next
}

pub fn end_step() { @open_step = none }

pub fn go_back() {
  var snapshot = latest()
  if @snapshots.undo(edit snapshot) { restore(snapshot, copy @last_step.departure) }
}

pub fn go_forward() {
  var snapshot = latest()
  if @snapshots.redo(edit snapshot) { restore(snapshot, snapshot.step.arrival) }
}

pub fn forget() {
  @snapshots.clear()
  end_step()
}

// This catches up with other tabs first, which ends the history if one of them has saved.
fn latest() -> Snapshot {
  saving.catch_up()
  Snapshot { notebook: saving.notebook, step: @last_step }
}

fn restore(snapshot: Snapshot, shown: Place) {
  saving.save(it => it = snapshot.notebook)
  @last_step = snapshot.step
  desk.go_to(shown)
  end_step()
}
