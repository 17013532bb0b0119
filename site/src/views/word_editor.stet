// The dialog in which a word's syllables and stress are corrected.
import icons
import unicode
import widgets/dialog
import ../correcting
import ../desk
import ../edits
import ../rules/lexicon { SeenWord }
import ../rules/respelling { hyphenated, join_sounds, respell, split_sound }
import ../rules/sounds { Sound, Sounds, Stress }
import ./buttons { IconButton }

pub view WordEditor(seen: SeenWord) {
  live word = seen.word()
  var sounds: List<Sound> = @word.sounds
  var typed = hyphenated(@word.sounds)
  var is_refused = false

  fn retype(text: Str) {
    @typed = text

    // The old stresses come back if the field is emptied and typed again.
    @sounds = respell(text, @sounds + @word.sounds[min(@sounds.size, @word.sounds.size)..])
  }

  fn split(at: Size, letter: Size) {
    split_sound(edit @sounds, at, letter)
    @typed = hyphenated(@sounds)
  }

  fn join(at: Size) {
    join_sounds(edit @sounds, at)
    @typed = hyphenated(@sounds)
  }

  fn save() { finish(edits.correct(seen, Sounds.of(@sounds) else return)) }

  fn finish(is_done: Bool) {
    if is_done { correcting.close() } else { @is_refused = true }
  }

  <dialog.AlertDialog class="word-editor" aria-label="Correct a word" on.close={correcting.close()}>
    <form on.submit={save()}>
      <h2>"How is “{seen.spelling}” said?"</h2>
      <p class="hint">
        if desk.lexicon.still_has(seen) {
          "{origin(@word.follows_parts, @word.is_guess)} "
        } else {
          "This is out of date, since another tab has changed it. "
        }
        "Click between two letters to cut a syllable there."
      </p>
      <div class="sounds" tabindex="-1">
        for at, sound in @sounds key at {
          if at > 0 {
            <IconButton
              class="join"
              label="Join {@sounds[at - 1].text} and {sound.text}"
              icon={icons.link}
              on.click={join(at - 1)}
            />
          }
          <SoundCard
            sound={sound}
            number={at + 1}
            on.split={split(at, value)}
            on.stress={@sounds[at].stress = value}
          />
        }
        if @sounds.is_empty() { <p class="problem">"A word needs at least one syllable."</p> }
      </div>
      <label>
        "Or type its syllables, with hyphens"
        <input
          autocapitalize="off"
          autocomplete="off"
          spellcheck="false"
          value={@typed}
          on.input={retype(value)}
        />
      </label>
      <p class="hint">
        "What you save holds wherever this word comes, in all your poems."
        if @word.follows_parts { " It will then no longer follow its parts." }
      </p>
      if @is_refused {
        <p class="problem" role="alert">
          "Another tab has changed this word or a part of it, so nothing was saved. "
          "Cancel, and open it again to see how it's said now."
        </p>
      }
      <footer>
        if @word.is_hers() {
          <button type="button" class="ghost forget" on.click={finish(edits.forget(seen))}>
            "Go back to the guess"
          </button>
        }
        <button type="button" on.click={correcting.close()}>"Cancel"</button>
        <button class="primary" autofocus disabled={@sounds.is_empty()}>
          if @word.is_guess and @sounds == @word.sounds { "Confirm" } else { "Save" }
        </button>
      </footer>
    </form>
  </dialog.AlertDialog>
}

table origin(follows_parts: Bool, is_guess: Bool) -> Str {
  false | true  => "This is the page's guess."
  false | false => "This is how you've set it."
  true  | true  => "Some of this comes from your corrections to its parts, and the rest is a guess."
  true  | false => "These syllables come from your corrections to its parts."
}

view SoundCard(sound: Sound, number: Int, on.split: Size, on.stress: Stress) {
  <div class="sound">
    <div class="letters" data-beat={sound.stress}>
      for at, letter in unicode.graphemes(sound.text).list() key at {
        if at > 0 {
          <button
            type="button"
            class="plain cut"
            tabindex="-1"
            aria-label="Cut syllable {number} after letter {at}"
            on.click={on.split(at)}
          ></button>
        }
        <span>{letter}</span>
      }
    </div>
    for stress in Stress.all {
      <button
        type="button"
        class="small ghost stress"
        aria-label="Syllable {number}: {stress.label}"
        aria-pressed={sound.stress == stress}
        on.click={on.stress(stress)}
      >
        <span class="swatch" data-beat={stress}></span>
        {stress.label}
      </button>
    }
  </div>
}
