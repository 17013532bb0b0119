// A rhythm or a wording as taps on a drum.
import ./fit { Fit }
import ./rhythm { Beat, Cell, Rhythm }
import ./sounds { Stress }

const cell_time = 300ms
const pause_time = 380ms

pub type Weight = heavy | middling | light | silent

// `cell` is the one to light up, and is none in a pause.
pub data Tap { weight: Weight, time: Duration, cell: Int? }

pub fn rhythm_score(rhythm: Rhythm) -> List<Tap> {
  score(rhythm.cells, at => [weight_of(rhythm.cells[at].beat)])
}

// A wording is played as it's said, so a clash is heard as the wrong stroke.
pub fn fit_score(fit: Fit) -> List<Tap> {
  score(fit.cells, at => fit.run(at).map(syllable => said(syllable.stress, fit.cells[at].beat)))
}

// Extra syllables crowd into their cell's time, and a missing one leaves a silence.
fn score(cells: [Cell], weights_at: fn(Size) -> List<Weight>) -> List<Tap> {
  var taps = List<Tap>()
  for at, cell in cells {
    weights = weights_at(at)
    for weight in weights {
      taps.push(Tap { weight, time: cell_time / weights.size, cell: at })
    }

    if weights.is_empty() and cell.beat.is_required() {
      taps.push(Tap { weight: :silent, time: cell_time, cell: at })
    }

    if cell.has_pause {
      taps.push(Tap { weight: :silent, time: pause_time, cell: none })
    }
  }

  taps
}

table weight_of(beat: Beat) -> Weight {
  :strong            => :heavy
  :either            => :middling
  :weak or :optional => :light
}

fn said(stress: Stress, beat: Beat) -> Weight {
  match stress {
    :strong => :heavy
    :weak => :light
    :either => weight_of(beat)
  }
}
