// The bar across the top of the page.
import icons
import ../desk
import ./buttons { IconButton }
import ./poems { PoemPicker }

pub view Masthead() {
  <header class="masthead">
    <h1><span class="logo" aria-hidden="true"><i></i><i></i><i></i></span>"Verse Rhythm Grid"</h1>
    <PoemPicker/>
    <div class="masthead-buttons">
      <IconButton
        label="Undo"
        icon={icons.undo_2}
        disabled={not desk.can_undo}
        on.click={desk.go_back()}
      />
      <IconButton
        label="Redo"
        icon={icons.redo_2}
        disabled={not desk.can_redo}
        on.click={desk.go_forward()}
      />
    </div>
  </header>
}
