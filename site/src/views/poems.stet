// The open poem's title, and the menu that opens, begins, deletes and backs up poems.
import icons { Icon }
import widgets/dialog
import widgets/menus { Menu, MenuItem, RadioItem }
import widgets/toasts
import ../desk
import ../edits
import ../history
import ../rules/rhythm { max_cells }
import ../saving
import ./backup { BackupDialog }

type Sheet = new_poem | backup

pub view PoemPicker() {
  var sheet: Sheet? = none

  <div class="poem-picker">
    <Menu aria-label="Poems">
      view label() { "Poems" <Icon name={icons.chevron_down}/> }
      for poem in saving.notebook.poems key poem.id {
        <RadioItem checked={poem.id == desk.poem.id} on.click={desk.open_poem(poem.id)}>
          {poem.name()}
        </RadioItem>
      }
      <hr/>
      <MenuItem on.click={@sheet = :new_poem}>"New poem…"</MenuItem>
      <MenuItem on.click={@sheet = :backup}>"Back up or restore…"</MenuItem>
      <MenuItem class="danger" on.click={delete_poem()}>"Delete this poem"</MenuItem>
    </Menu>
    <input
      key={desk.poem.id}
      class="title"
      aria-label="Title"
      placeholder="Untitled"
      value={desk.poem.title}
      on.input={edits.type_title(value)}
      on.blur={history.end_step()}
    />
  </div>
  match @sheet {
    some(:new_poem) => <NewPoemDialog on.close={@sheet = none}/>
    some(:backup) => <BackupDialog on.close={@sheet = none}/>
    none => {}
  }
}

// Undo lasts only until the page is closed, and a whole poem is a lot to lose.
action delete_poem() {
  skip if running

  seen = desk.poem
  is_accepted = await dialog.confirm(
    "Delete “{seen.name()}”?",
    detail: "Its rhythms and wordings go with it. Your corrections to words stay.",
    accept: "Delete",
    is_destructive: true,
  )

  if is_accepted and not edits.remove_poem(seen) {
    toasts.show("Another tab has changed “{seen.name()}”, so nothing was deleted.", kind: :warning)
  }
}

view NewPoemDialog(on.close) {
  var title = ""
  var original = ""

  fn begin() {
    edits.add_poem(@title, @original)
    on.close()
  }

  <dialog.AlertDialog aria-label="New poem" on.close={on.close()}>
    <form on.submit={begin()}>
      <h2>"New poem"</h2>
      <label>"Its title" <input value={edit @title}/></label>
      <label>
        "The original, if you have it"
        <textarea class="source" lang="ko" value={edit @original}></textarea>
      </label>
      <p class="hint">
        "Each row becomes a line, with a cell for each Korean syllable if it has {max_cells} or fewer. "
        "Put a slash where a pause belongs, or each space will get one."
      </p>
      <footer>
        <button type="button" on.click={on.close()}>"Cancel"</button>
        <button class="primary">"Begin"</button>
      </footer>
    </form>
  </dialog.AlertDialog>
}
