// The poem as a grid, with a row of painted cells for each line.
import icons { Icon }
import extra/sortable { Sortable }
import ../desk
import ../drum
import ../edits
import ../painting
import ../rules/fit { Fit }
import ../rules/notebook { Line }
import ../rules/rhythm { max_cells }
import ../rules/score { rhythm_score }
import ../rules/tiles { tile_at }
import ./buttons { IconButton, PlayButton }
import ./cells { CellButton, Phrases, VerdictBadge, describe }
import ./original { Original }
import ./palette { Palette }

pub view Grid() {
  <section class="grid" aria-label="The poem's rhythm">
    <Palette/>
    <Sortable
      class="lines"
      items={desk.poem.lines}
      id={line => line.id}
      name={line => "Line {number_of(line)}"}
      label="Lines"
      by_handle_only={true}
      on.move={edits.move_line(value)}
    >
      view row(line) { <LineRow line={line} number={number_of(line)}/> }
    </Sortable>
    <button class="ghost add-line" on.click={add_line()}>
      <Icon name={icons.plus}/>"Add a line"
    </button>
  </section>
}

// On a narrow screen the workbench is below the poem, and out of sight.
fn work_on(line: Line) {
  desk.select_line(line.id)
  if Window.matches_media("(max-width: 64rem)") { Window.scroll_to("workbench") }
}

fn add_line() {
  edits.add_line()
  Window.focus("draft")
}

fn number_of(line: Line) -> Int { (desk.poem.position_of(line.id) else 0) + 1 }

view LineRow(line: Line, number: Int) {
  live is_selected = desk.line.id == line.id

  // The selected line has been sifted already, and that's the one that changes at each keystroke.
  live sifting = if @is_selected { desk.sifting } else { desk.sift(line) }
  live fit = @sifting.standing()?.fit

  <div class="line" class.selected={@is_selected} data-line={number}>
    <LineHead line={line} number={number} fit={@fit} has_problem={@sifting.problem is not none}/>
    <Phrases rhythm={line.rhythm} fit={@fit} role="group" aria-label="Cells of line {number}">
      view cell(at) {
        <PaintedCell line={line} number={number} at={at} fit={@fit}/>
      }
    </Phrases>
  </div>
}

view LineHead(line: Line, number: Int, fit: Fit?, has_problem: Bool) {
  <div class="line-head">
    <button
      class="plain line-name"
      aria-label="Work on line {number}"
      aria-pressed={desk.line.id == line.id}
      on.click={work_on(line)}
    >
      <span class="line-number">{number}</span>
      <Original class="original" text={line.original}/>
      <small class="balance">{line.rhythm.balance()}</small>
    </button>
    if line.kept is not none {
      <span class="kept-mark" role="img" aria-label="Kept" data-tip="You've kept this wording">
        <Icon name={icons.bookmark}/>
      </span>
    }
    if fit is some(found) {
      <VerdictBadge fit={found}/>
    } else if has_problem {
      <span class="badge warning">"Check the English"</span>
    }
    <IconButton
      class="add-cell"
      label="Add a cell to line {number}"
      icon={icons.plus}
      disabled={line.rhythm.cells.size == max_cells}
      on.click={painting.use_tool(:insert, line.id, line.rhythm.cells.size - 1)}
    />
    <PlayButton
      label="Hear the rhythm of line {number}"
      name={drum_name(line)}
      on.play={drum.toggle(drum_name(line), rhythm_score(line.rhythm))}
    />
  </div>
}

// Only a line's first cell is a stop for the Tab key, and the arrows reach the others.
view PaintedCell(line: Line, number: Int, at: Size, fit: Fit?) {
  cell = line.rhythm.cells[at]
  tile = fit.map(found => tile_at(found, at))

  <CellButton
    tile={tile}
    is_sounding={drum.is_sounding(drum_name(line), at)}
    id={painting.cell_id(line.id, at)}
    data-beat={painting.wet_paint(line.id, at) else cell.beat}
    tabindex={if at == 0 { 0 } else { -1 }}
    aria-label="Line {number}, cell {at + 1}"
    aria-description="{cell.beat.label}. {tile.map(describe) else ""}"
    on.pointerdown={painting.press(event, line.id, at)}
    on.pointermove={painting.drag(event)}
    on.click={painting.click(event, line.id, at)}
    on.keydown={painting.press_key(event, line.id, at)}
  />
}

fn drum_name(line: Line) -> Text { "rhythm {desk.poem.id} {line.id}" }
