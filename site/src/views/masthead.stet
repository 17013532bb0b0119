// The bar across the top of the page.
import icons
import widgets/tabs
import ../desk
import ../history
import ./buttons { IconButton }
import ./help { Help }
import ./poems { PoemPicker }

pub table Screen | label: Str {
  grid           | "Grid"
  translation    | "Translation"
  glossary       | "Your words"
}

pub view Masthead(edit screen: Screen) {
  var shows_help = false

  <header class="masthead">
    <h1><span class="logo" aria-hidden="true"><i></i><i></i><i></i></span>"Verse Rhythm Grid"</h1>
    <PoemPicker/>
    <tabs.Tabs
      id="screens"
      class="screens"
      aria-label="Screens"
      items={Screen.all}
      selected={@screen}
      on.select={@screen = value}
    >
      view label(tab) { {tab.label} }
    </tabs.Tabs>
    <div class="masthead-buttons">
      <IconButton
        label="Undo"
        icon={icons.undo_2}
        disabled={not history.can_undo}
        on.click={history.go_back()}
      />
      <IconButton
        label="Redo"
        icon={icons.redo_2}
        disabled={not history.can_redo}
        on.click={history.go_forward()}
      />
      <IconButton
        label="How it works"
        icon={icons.circle_question_mark}
        on.click={@shows_help = true}
      />
    </div>
  </header>
  if @shows_help { <Help on.close={@shows_help = false}/> }
}
