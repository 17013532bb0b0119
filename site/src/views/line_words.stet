// The words of a line, as the page takes them to be said.
import icons { Icon }
import ../correcting
import ../desk
import ../edits
import ../rules/lexicon { Word }
import ./sounded_out { SoundedOut }

pub view LineWords(spellings: [Text]) {
  live words = spellings.map(spelling => desk.lexicon.look_up(spelling))
  live guesses = @words.filter(word => word.is_guess).map(word => word.spelling)

  if @words.is_empty() { return }
  <div class="part">
    <header tabindex="-1">
      <h3>"Syllables and stress"</h3>
      if @guesses.is_empty() {
        <p class="aside">"All confirmed"</p>
      } else {
        <p class="aside">
          <span class="guess">"Dotted"</span> " words are guesses. Click to correct one, or "
          <button class="link" on.click={edits.confirm(@guesses)}>
            "confirm {if @guesses.size == 1 { "it" } else { "all {@guesses.size}" }}"
          </button>
        </p>
      }
    </header>
    <div class="words">
      for word in @words key word.spelling { <WordButton word={word}/> }
    </div>
  </div>
}

view WordButton(word: Word) {
  <button
    class="plain word"
    class.confirmed={not word.is_guess}
    aria-label="Correct “{word.spelling}”"
    aria-description={if word.is_guess { "A guess" } else { "Confirmed" }}
    on.click={correcting.open(word.spelling)}
  >
    <SoundedOut sounds={word.sounds} is_guess={word.is_guess}/>
    if not word.is_guess { <Icon name={icons.check}/> }
  </button>
}
