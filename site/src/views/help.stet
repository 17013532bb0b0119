// What a newcomer is told, and the fuller help behind the question mark.
import icons
import storage
import widgets/dialog
import widgets/shortcuts
import ../commands { commands }
import ../rules/rhythm { Beat }
import ./buttons { IconButton }

pub view Welcome() {
  live is_dismissed = storage.slot("welcomed", false, shows_notice: false)

  if @is_dismissed.value { return }
  <aside class="welcome" aria-label="Welcome">
    <ol>
      <li><b>"Paint"</b> " the rhythm that each line should have."</li>
      <li><b>"Type"</b> " its English, with alternatives in brackets."</li>
      <li><b>"Correct"</b> " the guessed stresses, and keep the best fit."</li>
    </ol>
    <IconButton label="Hide this" icon={icons.x} on.click={@is_dismissed.set(true)}/>
  </aside>
}

const cell_keys: List<(Text, Text)> = [
  ("S W E O", "Paint it strong, weak, either or optional, and move on"),
  ("P", "Put a pause before it, or take one away"),
  ("+", "Add a cell after it"),
  ("Delete", "Erase it"),
  ("← → ↑ ↓", "Go to another cell"),
]

pub view Help(on.close) {
  <dialog.Dialog class="help" aria-label="How it works" on.close={on.close()}>
    <header>
      <h2>"How it works"</h2>
      <IconButton label="Close" icon={icons.x} on.click={on.close()}/>
    </header>
    <h3>"What you paint"</h3>
    <ul class="legend">
      for beat in Beat.all {
        <li><span class="swatch" data-beat={beat}></span>"{beat.meaning}."</li>
      }
      <li><span class="pause"></span>"A pause has to come between two words."</li>
    </ul>
    <h3>"Where your English pauses"</h3>
    <p>
      "Type "
      <b>"^"</b>
      " where it breaks, as in “Deep in the hills ^ I wait”. A break falls on a pause, whatever that "
      "costs. If there are more breaks than pauses, each one that's left over is a spare break."
    </p>
    <p>
      "Type "
      <b>"~"</b>
      " between two words to join them, as in “open~sea”, and no pause will part them. Both marks "
      "work in brackets too, and are left out of the translation."
    </p>
    <p>
      "A stop is any of , ; : . ! ? … or a dash. Running over one is no flaw, but of two equal fits, "
      "the one that runs over fewer wins."
    </p>
    <p>
      "A pause with no stop or break is awkward if it comes straight after one of these: "
      <i>"a, an, the, my, your, our, their, its, of, and, or."</i>
    </p>
    <h3>"What you're shown"</h3>
    <p>
      "A syllable is "
      <b>"bold"</b>
      " if it's stressed, and "
      <i>"italic"</i>
      " if it can go either way. It's "
      <span class="guess">"dotted"</span>
      " until you correct or confirm its word, since the page only guesses from "
      "the spelling."
    </p>
    <p>
      "A hyphenated word follows your corrections to its parts, so “fire” reaches “fire-lit”, though "
      "not “fires” or “firelight”. It's dotted until you've corrected or confirmed every part. If you "
      "correct or confirm the whole word, that comes first."
    </p>
    <p>
      "A red cell has a clash of stress, an extra syllable, a missing one or a spare break, and a red "
      "pause is awkward. A wording with nothing red is a perfect fit."
    </p>
    <p>
      "Above the ranking, an alternative has a tick if it can be part of a perfect fit. Otherwise its "
      "number is what would count against its best wording."
    </p>
    <h3>"Keys, on a cell of the grid"</h3>
    <dl class="shortcuts">
      for (keys, effect) in cell_keys key keys {
        <div><dt>{effect}</dt><dd><kbd>{keys}</kbd></dd></div>
      }
    </dl>
    <h3>"Keys, outside a field"</h3>
    <shortcuts.Sheet commands={commands}/>
  </dialog.Dialog>
}
