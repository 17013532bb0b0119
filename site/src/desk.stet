// Where she's working, and what the screens read there. Her changes are made in edits.stet.
import storage
import ./history
import ./rules/lexicon { SeenWord }
import ./rules/notebook { Line, Place }
import ./rules/sifting { Sifting, sift_line }
import ./saving

// Each tab has its own place, and starts from the last that any tab had.
live last_place = storage.slot("place", Place {}, shows_notice: false)
var place = @last_place.value

pub live lexicon = saving.notebook.lexicon
pub live poem = saving.notebook.poem_or_first(@place.poem)
pub live line = @poem.line_or_first(@place.line)
pub live sifting = sift(@line)

// Every screen sifts a line through here, so none of them can leave her corrections out.
pub fn sift(given: Line) -> Sifting { sift_line(given, @lexicon) }

pub fn see(spelling: Str) -> SeenWord { SeenWord { spelling, lexicon: @lexicon } }

// The poem and the line that are shown, which may be standing in for ones that have gone.
pub fn here() -> Place { Place { poem: @poem.id, line: @line.id } }

pub fn go_to(next: Place) {
  if next == @place { return }
  @place = next
  @last_place.set(next)
  history.end_step()
}

pub fn open_poem(id: Int) { go_to(Place { poem: id }) }

pub fn select_line(id: Int) { go_to(Place { poem: @poem.id, line: id }) }

// Goes up or down the poem, and stops at its ends.
pub fn step_line(steps: Int) {
  at = @poem.position_of(@line.id) else return
  select_line(@poem.lines[(at + steps).clamp(0, @poem.lines.size - 1)].id)
}
