// A word's syllables with their stresses, which are dotted if they're a guess.
import ../rules/sounds { Sound }

pub view SoundedOut(sounds: [Sound], is_guess: Bool) {
  <span class="sounded-out" class.guess={is_guess}>
    for at, sound in sounds key at {
      if at > 0 { "·" }
      <span data-stress={sound.stress}>{sound.text}</span>
    }
  </span>
}
