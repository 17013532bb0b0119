// What's saved in this browser: the notebook, and any text in its place that couldn't be read.
import storage
import ./history
import ./rules/example
import ./rules/notebook { Notebook }

// Undo would erase another tab's work, so the history ends when that tab saves.
live slot = storage.slot(
  "notebook",
  example.first_notebook(),
  area: :unsent,
  on.outside_change: history.forget(),
)

pub live notebook = @slot.value

// A tab that was frozen hasn't heard what others saved.
pub fn catch_up() { @slot.read_again() }

// Every edit, Undo and Redo is saved through here, and may come upon a text that can't be read.
pub fn save<R: Owned>(make_change: pure fn(edit Notebook) -> R) -> R {
  outcome = @slot.change(it => make_change(edit it))
  renew_unreadable()
  outcome
}

// The saved texts that can't be read, which are kept until she dismisses them.
pub var unreadable = find_unreadable()

// Another tab may set such a text aside, or dismiss one.
live other_tabs = storage.watch("notebook", on.outside_change: {
  catch_up()
  renew_unreadable()
})

fn renew_unreadable() { @unreadable = find_unreadable() }

fn find_unreadable() -> List<Text> {
  Set.of(unreadable_keys().filter_map(key => Storage.get(:unsent, key))).keys()
}

// Before the slot saves over such a text, it copies it to "notebook.unread", or if that's taken to
// "notebook.unread.2" and so on.
fn unreadable_keys() -> List<Text> {
  Storage.keys(:unsent).filter(
    key => key.starts_with("notebook.unread") or (key == "notebook" and @slot.is_unreadable)
  )
}

// Deletes just the text that she saw. If it held the notebook's place, what's on the page takes
// that.
pub fn dismiss_unreadable(seen: Str) {
  shown = @slot.value
  for key in unreadable_keys() {
    if Storage.get(:unsent, key) != seen { continue }
    _ = Storage.set(:unsent, key, none)
    if key == "notebook" { @slot.set(shown) }
  }

  renew_unreadable()
}
