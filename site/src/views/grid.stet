// The poem as a grid, with a row of painted cells for each line.
import ../desk
import ../rules/fit { Fit }
import ../rules/notebook { Line }
import ../rules/sifting { sift_line }
import ../rules/tiles { Tile, tile_at }
import ./cells { Filling, Phrases, VerdictBadge, describe }

pub view Grid() {
  <section class="grid" aria-label="The poem's rhythm">
    <ol class="lines">
      for at, line in desk.poem.lines key line.id {
        <li><LineRow line={line} number={at + 1}/></li>
      }
    </ol>
  </section>
}

view LineRow(line: Line, number: Int) {
  live standing = sift_line(line.draft, line.kept, line.rhythm, desk.lexicon).standing()
  live is_selected = desk.line.id == line.id

  <div class="line" class.selected={@is_selected} data-line={number}>
    <div class="line-head">
      <button
        class="plain line-name"
        aria-label="Work on line {number}"
        aria-pressed={@is_selected}
        on.click={desk.select_line(line.id)}
      >
        <span class="line-number">{number}</span>
        <span class="original" lang="ko">{line.original}</span>
        <small class="balance">{line.rhythm.balance()}</small>
      </button>
      if @standing is some(candidate) { <VerdictBadge fit={candidate.fit}/> }
    </div>
    <Phrases rhythm={line.rhythm} role="group" aria-label="Cells of line {number}">
      view cell(at) {
        <PaintedCell line={line} at={at} fit={@standing?.fit}/>
      }
    </Phrases>
  </div>
}

view PaintedCell(line: Line, at: Size, fit: Fit?) {
  cell = line.rhythm.cells.get(at) else return
  tile: Tile? = if fit is some(found) and at < found.cells.size { tile_at(found, at) } else { none }

  <div
    class="cell"
    data-beat={cell.beat}
    class.clash={tile?.has_clash() else false}
    class.gap={tile?.has_gap() else false}
  >
    if tile is some(filled) { <Filling tile={filled}/> }
  </div>
}
