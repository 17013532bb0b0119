// The page's state. Other files read it here, and change it only through these functions.
import storage
import ./rules/example
import ./rules/notebook { Place }

live store = storage.slot("notebook", example.first_notebook(), area: :unsent)

var place = Place {}

pub live lexicon = @store.value.lexicon
pub live poem = @store.value.poem_or_first(@place.poem)
pub live line = @poem.line_or_first(@place.line)

pub fn select_line(id: Int) { @place = Place { poem: @poem.id, line: id } }
