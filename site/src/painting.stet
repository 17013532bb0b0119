// The tool that's in hand, and what the pointer and the keys do to a line's cells.
import page { Rect }
import ./desk
import ./edits
import ./rules/pointing { Point, crosses }
import ./rules/rhythm { Beat, Tool, max_cells }

pub var tool = Tool.brush(:strong)

pub fn pick_up(picked: Tool) { @tool = picked }

pub fn use_tool(used: Tool, line_id: Int, at: Int) {
  desk.select_line(line_id)
  edits.change_line(line => line.rhythm.apply(used, at))
}

// A cell follows the mouse that pressed it, so it's sent a click even if she slid off to give up.
pub fn click(event: PointerEvent, line_id: Int, at: Int) {
  is_by_mouse = event.click_count > 0 and not event.touch
  if not is_by_mouse or point_of(event).is_in(box_of(event)) { use_tool(@tool, line_id, at) }
}

// A stroke stays in the line where it began. That line is selected and refitted only when it ends,
// since either can move the cells from under the pointer. `pressed` is where its first cell was.
data Stroke { line_id: Int, beat: Beat, cells: List<Int>, pressed: Rect, pointer: Point }

var stroke: Stroke? = none

// The paint that the stroke has put on a cell so far.
pub fn wet_paint(line_id: Int, at: Int) -> Beat? {
  wet = try @stroke
  if wet.line_id == line_id and wet.cells.has(at) { wet.beat } else { none }
}

// A finger that lands on a cell may be about to scroll, so it paints only with a tap.
pub fn press(event: PointerEvent, line_id: Int, at: Int) {
  if event.touch or event.button != 0 { return }
  :brush(beat) = @tool else return
  @stroke = Stroke { line_id, beat, cells: [at], pressed: box_of(event), pointer: point_of(event) }
}

// A quick pointer skips cells, so this goes by the whole way that it came. A slip within the cell
// that was pressed paints no other, even if the page has moved since.
pub fn drag(event: PointerEvent) {
  if event.touch { return }
  wet = @stroke else return
  (from, to) = (wet.pointer, point_of(event))
  var cells = wet.cells
  if not (from.is_in(wet.pressed) and to.is_in(wet.pressed)) {
    for at in 0..max_cells {
      box = shown_part(wet.line_id, at) else continue
      if crosses(from, to, box) and not cells.has(at) { cells.push(at) }
    }
  }

  @stroke = Stroke { ..wet, cells, pointer: to }
}

fn point_of(event: PointerEvent) -> Point { Point { x: event.client_x, y: event.client_y } }

// Where the handler's element is in the window, with a pixel to spare since a click's place is
// rounded.
fn box_of(event: PointerEvent) -> Rect {
  (x, y) = (event.client_x - event.x, event.client_y - event.y)
  Rect { x: x - 1.0, y: y - 1.0, width: event.width + 2.0, height: event.height + 2.0 }
}

// A cell can be scrolled under the tools, or off the bottom of the window.
fn shown_part(line_id: Int, at: Int) -> Rect? {
  cell = try page.rect("#{cell_id(line_id, at)}")
  tools = try page.rect(".tools")
  top = max(cell.y, tools.y + tools.height)
  bottom = min(cell.y + cell.height, F64(Window.size().1))
  if top < bottom { Rect { ..cell, y: top, height: bottom - top } } else { none }
}

task end_stroke {
  run while @stroke is not none

  await Window.wait_for(["pointerup", "pointercancel", "blur"])
  wet = @stroke.take() else return
  desk.select_line(wet.line_id)
  if desk.line.id != wet.line_id { return }
  edits.change_line(line => for at in wet.cells { line.rhythm.apply(:brush(wet.beat), at) })
}

pub fn cell_id(line_id: Int, at: Int) -> HtmlName { "cell-{line_id}-{at}" }

// A beat's first letter paints the cell and moves on, and P puts a pause behind it. So a rhythm can
// be typed as it's said.
pub fn press_key(event: KeyEvent, line_id: Int, at: Int) {
  if event.ctrl or event.meta or event.alt { return }
  key = event.key.lower_ascii()
  if Beat.all.first_where(beat => beat.name[..1] == key) is some(beat) {
    use_tool(:brush(beat), line_id, at)
    focus_cell(line_id, at + 1)
  } else if key == "p" {
    use_tool(:pause, line_id, at - 1)

    // The cell is now drawn afresh, in another phrase.
    focus_cell(line_id, at)
  } else if key is "+" | "insert" {
    use_tool(:insert, line_id, at)
    focus_cell(line_id, at + 1)
  } else if key is "delete" | "backspace" {
    use_tool(:erase, line_id, at)
    focus_cell(line_id, at)
  } else if not move_focus(key, line_id, at) {
    return
  }

  event.prevent_default()
}

fn move_focus(key: Str, line_id: Int, at: Int) -> Bool {
  lines = desk.poem.lines
  row = desk.poem.position_of(line_id) else return false
  match key {
    "arrowleft" => focus_cell(line_id, at - 1)
    "arrowright" => focus_cell(line_id, at + 1)
    "arrowup" => focus_cell(lines[max(row - 1, 0)].id, at)
    "arrowdown" => focus_cell(lines[min(row + 1, lines.size - 1)].id, at)
    else => return false
  }

  true
}

fn focus_cell(line_id: Int, at: Int) {
  desk.select_line(line_id)
  Window.focus(cell_id(line_id, at.clamp(0, desk.line.rhythm.cells.size - 1)))
}
