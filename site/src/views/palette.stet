// The brushes and other tools that the grid is painted with.
import icons { Icon }
import ../painting
import ../rules/rhythm { Beat, Tool }

pub view Palette() {
  <div class="tools">
    <div class="tool-row" role="group" aria-label="Tools">
      for beat in Beat.all {
        <ToolButton tool={:brush(beat)} label={beat.label}>
          <span class="swatch" data-beat={beat}></span>
        </ToolButton>
      }
      <ToolButton tool={:pause} label="Pause"><span class="pause"></span></ToolButton>
      <ToolButton tool={:insert} label="Add"><Icon name={icons.square_plus}/></ToolButton>
      <ToolButton tool={:erase} label="Erase"><Icon name={icons.eraser}/></ToolButton>
    </div>
    <p class="tool-hint">{hint(painting.tool)}</p>
  </div>
}

view ToolButton(tool: Tool, label: Str, children: view()) {
  <button class="tool" aria-pressed={painting.tool == tool} on.click={painting.pick_up(tool)}>
    children()
    {label}
  </button>
}

fn hint(tool: Tool) -> Text {
  match tool {
    :brush(beat) => "Click or drag to paint. {beat.meaning}."
    :pause => "Click a cell to put a pause after it, or to take one away."
    :insert => "Click a cell to add another after it."
    :erase => "Click a cell to take it out."
  }
}
