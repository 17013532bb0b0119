// What can be done to the selected line as a whole.
import icons { Icon }
import widgets/dialog
import widgets/menus { Menu, MenuItem, Submenu }
import ../desk
import ../edits
import ../rules/notebook { Line, SeenLine }
import ../rules/rhythm { Rhythm, max_cells }
import ../rules/tracing { Preset, trace_rhythm }

pub view LineMenu(line: Line, on.edit_original) {
  traced = trace_rhythm(line.original)
  is_alone = desk.poem.lines.size == 1

  <Menu class="ghost icon" aria-label="More for this line" data-tip="More for this line">
    view label() { <Icon name={icons.ellipsis}/> }
    <MenuItem on.click={on.edit_original()}>"Edit the original…"</MenuItem>
    <MenuItem disabled={traced is none} on.click={edits.set_rhythm(traced else return)}>
      "Trace the original's phrases"
    </MenuItem>
    <Submenu>
      view label() { "Start from a rhythm" }
      for preset in Preset.all {
        <MenuItem aria-label={preset.label} on.click={edits.set_rhythm(Rhythm(preset.pattern))}>
          {preset.label}
          <small class="end balance">{Rhythm(preset.pattern).balance()}</small>
        </MenuItem>
      }
    </Submenu>
    <MenuItem disabled={is_alone} on.click={edits.share_rhythm()}>
      "Give every line this rhythm"
    </MenuItem>
    <MenuItem class="danger" disabled={is_alone} on.click={edits.remove_line()}>
      "Delete this line"
    </MenuItem>
  </Menu>
}

pub view OriginalEditor(seen: SeenLine, on.close) {
  var text = seen.line.original
  var is_refused = false
  live traced = trace_rhythm(@text)

  fn save(rhythm: Rhythm?) {
    if edits.set_original(seen, @text.trim(), rhythm) { on.close() } else { @is_refused = true }
  }

  <dialog.AlertDialog aria-label="The original" on.close={on.close()}>
    <form on.submit={save(none)}>
      <h2>"The original"</h2>
      <label>
        "This line in Korean"
        <input lang="ko" autofocus value={edit @text}/>
      </label>
      <p class="hint" role="status">
        if @traced is some(rhythm) {
          "Its phrases have {rhythm.balance()} syllables. Slashes part them, or spaces if there are no slashes."
        } else {
          "A line of up to {max_cells} Korean syllables can be traced into cells and pauses."
        }
      </p>
      if @is_refused {
        <p class="problem" role="alert">
          "Another tab has changed this line, so nothing was saved. Copy your text before you cancel."
        </p>
      }
      <footer>
        <button type="button" on.click={on.close()}>"Cancel"</button>
        <button type="button" disabled={@traced is none} on.click={save(@traced)}>
          "Save and trace"
        </button>
        <button class="primary">"Save"</button>
      </footer>
    </form>
  </dialog.AlertDialog>
}
