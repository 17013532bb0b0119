// Verse Rhythm Grid: paint a poem's rhythm, and sift a translation's wordings by it.
import widgets/dialog
import widgets/shortcuts
import widgets/tooltips
import ./commands { commands, obey }
import ./correcting
import ./desk
import ./views/grid { Grid }
import ./views/masthead { Masthead }
import ./views/word_editor { WordEditor }
import ./views/workbench { Workbench }

view Page() {
  var listener = shortcuts.Listener()

  <div class="app" on.keydown={if @listener.press(event, commands) is some(order) { obey(order) }}>
    <Masthead/>
    <main class="desk">
      <Grid/>
      <Workbench line={desk.line}/>
    </main>
    if correcting.spelling is some(spelling) {
      <WordEditor key={spelling} word={desk.lexicon.look_up(spelling)}/>
    }
    <dialog.ConfirmDialog/>
    <tooltips.Tooltips/>
  </div>
}
