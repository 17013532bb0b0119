// Verse Rhythm Grid: paint a poem's rhythm, and sift a translation's wordings by it.
import widgets/dialog
import widgets/shortcuts
import widgets/tabs
import widgets/toasts
import widgets/tooltips
import ./commands { commands, obey }
import ./correcting
import ./desk
import ./views/glossary { Glossary }
import ./views/grid { Grid }
import ./views/help { Welcome }
import ./views/masthead { Masthead, Screen }
import ./views/translation { Translation }
import ./views/unreadable { UnreadableWork }
import ./views/word_editor { WordEditor }
import ./views/workbench { Workbench }

view Page() {
  var listener = shortcuts.Listener()
  var screen = Screen.grid

  <div class="app" on.keydown={if @listener.press(event, commands) is some(order) { obey(order) }}>
    <Masthead screen={edit @screen}/>
    <main>
      <UnreadableWork/>
      <tabs.Panel id="screens">
        match @screen {
          :grid => <div class="desk"><Welcome/><Grid/><Workbench line={desk.line}/></div>
          :translation => <Translation on.revise={@screen = :grid}/>
          :glossary => <Glossary/>
        }
      </tabs.Panel>
    </main>
    if correcting.seen is some(seen) {
      <WordEditor key={seen.spelling} seen={seen}/>
    }
    <dialog.ConfirmDialog/>
    <toasts.ToastList/>
    <tooltips.Tooltips/>
  </div>
}
