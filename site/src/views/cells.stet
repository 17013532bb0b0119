// The pieces that a row of cells is drawn from, in the poem and in the ranking.
import icons { Icon }
import ../rules/fit { Fit }
import ../rules/rhythm { Rhythm }
import ../rules/scan { Syllable }
import ../rules/tiles { Tile, count_guesses, verdict }
import ../rules/words { Seam }

// A row wraps at its pauses first, so a phrase stays together where there's room. `fit` says
// which of the pauses are awkward. It's always this rhythm's own, and `sift_line` is proved to give
// it just the rhythm's cells, so neither this nor `cell` has to allow for a shorter one.
pub view Phrases(rhythm: Rhythm, cell: view(Size), fit: read Fit? = none, ...div) {
  <div class="phrases" ...>
    for phrase in rhythm.phrases() {
      <div class="phrase">
        for at in phrase.from..phrase.to { cell(at) }
        if fit is some(found) and found.has_awkward_pause(phrase.to - 1) {
          <span class="pause awkward" role="img" aria-label="Awkward pause">"awkward pause"</span>
        } else if rhythm.cells[phrase.to - 1].has_pause {
          <span class="pause" role="img" aria-label="Pause"></span>
        }
      </div>
    }
  </div>
}

// One cell, with its flaws. It has no tile if the line has no wording. `on.pick` is given the word
// of a syllable that's clicked.
pub view CellButton(tile: read Tile?, is_sounding: Bool, on.pick: Text, ...button) {
  <button
    class="plain cell"
    class.clash={tile?.has_clash() else false}
    class.gap={tile?.has_gap() else false}
    class.spare={tile?.has_spare_break() else false}
    class.sounding={is_sounding}
    ...
  >
    if tile is some(filled) { <Filling tile={filled} on.pick={on.pick(value)}/> }
  </button>
}

view Filling(tile: Tile, on.pick: Text) {
  for at, syllable in tile.syllables key at {
    seam = seam_after(syllable)
    <span
      class="syllable"
      class.extra={at != tile.seated}
      class.guess={syllable.is_guess}
      class.long={syllable.text.char_count() + seam.char_count() > 6}
      data-stress={syllable.stress}
      role="presentation"
      on.click={on.pick(syllable.word)}
    >
      {written(syllable)}
      if not seam.is_empty() { <span class="seam">{seam}</span> }
    </span>
    if tile.spare_after[at] { <small class="spare-break">"spare break"</small> }
  }
  if tile.complaint() is some(complaint) { <small class="complaint">{complaint}</small> }
}

// Words are looked up in lower case, which suits all of them but "I".
fn written(syllable: Syllable) -> Text {
  text = if syllable.ends_word { syllable.text } else { "{syllable.text}-" }
  begins_with_i =
    syllable.position == 0 and (syllable.word == "i" or syllable.word.starts_with("i'"))
  if begins_with_i and text.strip_prefix("i") is some(rest) { "I{rest}" } else { text }
}

// Her stop and her mark, which follow a word's last syllable.
fn seam_after(syllable: Syllable) -> Text {
  if syllable.ends_word { syllable.seam.stop + (syllable.seam.mark?.text else "") } else { "" }
}

// Says in words what a cell shows, for a screen reader.
pub fn describe(tile: Tile) -> Text {
  var parts = List<Text>()
  for at, syllable in tile.syllables {
    extra = if at == tile.seated { "" } else { "extra " }
    guessed = if syllable.is_guess { " (a guess)" } else { "" }
    seam = if syllable.ends_word { syllable.seam } else { Seam {} }
    parts.push("{extra}{syllable.text}{seam.stop}{guessed}")
    if seam.mark is some(mark) {
      parts.push("then a {if tile.spare_after[at] { "spare " } else { "" }}{mark.name}")
    }
  }

  if tile.complaint() is some(complaint) { parts.push(complaint) }
  if tile.has_awkward_pause { parts.push("then an awkward pause") }
  parts.join(", ")
}

pub view VerdictBadge(fit: Fit) {
  live found = verdict(fit)
  live guesses = count_guesses(fit)

  <span class="judgment">
    if @guesses > 0 {
      <small class="guesses">{@guesses.with_noun("guess", "guesses")}</small>
    }
    <span class="verdict" class.perfect={@found is :perfect}>
      if @found is :perfect { <Icon name={icons.check}/> }
      {@found.label()}
    </span>
  </span>
}
