// The tool that's in hand, and what the pointer and the keys do to a line's cells.
import ./desk
import ./rules/rhythm { Beat, Tool }

pub var tool = Tool.brush(:strong)

pub fn pick_up(picked: Tool) { @tool = picked }

pub fn use_tool(used: Tool, line_id: Int, at: Int) {
  desk.select_line(line_id)
  desk.change_line(line => line.rhythm.apply(used, at))
}

// A stroke stays in the line where it began, and covers the cells `from..=to`. The line is refitted
// only when it ends, since that can move the cells from under the pointer.
data Stroke { line_id: Int, beat: Beat, from: Int, to: Int }

var stroke: Stroke? = none

// The paint that the stroke has put on a cell so far.
pub fn wet_paint(line_id: Int, at: Int) -> Beat? {
  wet = try @stroke
  if wet.line_id == line_id and wet.from <= at <= wet.to { wet.beat } else { none }
}

// A finger that lands on a cell may be about to scroll, so it paints only with a tap.
pub fn press(event: PointerEvent, line_id: Int, at: Int) {
  if event.touch or event.button != 0 { return }
  :brush(beat) = @tool else return
  desk.select_line(line_id)
  @stroke = Stroke { line_id, beat, from: at, to: at }
}

// A quick pointer skips cells, and those are painted too.
pub fn reach(line_id: Int, at: Int) {
  if @stroke is some(wet) and wet.line_id == line_id {
    @stroke = Stroke { ..wet, from: min(wet.from, at), to: max(wet.to, at) }
  }
}

task end_stroke {
  run while @stroke is not none

  await Window.wait_for(["pointerup", "pointercancel", "blur"])
  wet = @stroke.take() else return
  desk.select_line(wet.line_id)
  if desk.line.id != wet.line_id { return }
  desk.change_line(line => for at in wet.from..=wet.to { line.rhythm.apply(:brush(wet.beat), at) })
}

pub fn cell_id(line_id: Int, at: Int) -> HtmlName { "cell-{line_id}-{at}" }

// A beat's first letter paints the cell and moves on, and P puts a pause behind it. So a rhythm can
// be typed as it's said.
pub fn press_key(event: KeyEvent, line_id: Int, at: Int) {
  if event.ctrl or event.meta or event.alt { return }
  key = event.key.lower_ascii()
  if Beat.all.first_where(beat => beat.name[..1] == key) is some(beat) {
    use_tool(:brush(beat), line_id, at)
    focus_cell(line_id, at + 1)
  } else if key == "p" {
    use_tool(:pause, line_id, at - 1)

    // The cell is now drawn afresh, in another phrase.
    focus_cell(line_id, at)
  } else if key is "+" | "insert" {
    use_tool(:insert, line_id, at)
    focus_cell(line_id, at + 1)
  } else if key is "delete" | "backspace" {
    use_tool(:erase, line_id, at)
    focus_cell(line_id, at)
  } else if not move_focus(key, line_id, at) {
    return
  }

  event.prevent_default()
}

fn move_focus(key: Str, line_id: Int, at: Int) -> Bool {
  lines = desk.poem.lines
  row = lines.find_where(line => line.id == line_id) else return false
  match key {
    "arrowleft" => focus_cell(line_id, at - 1)
    "arrowright" => focus_cell(line_id, at + 1)
    "arrowup" => focus_cell(lines[max(row - 1, 0)].id, at)
    "arrowdown" => focus_cell(lines[min(row + 1, lines.size - 1)].id, at)
    else => return false
  }

  true
}

fn focus_cell(line_id: Int, at: Int) {
  desk.select_line(line_id)
  Window.focus(cell_id(line_id, at.clamp(0, desk.line.rhythm.cells.size - 1)))
}
