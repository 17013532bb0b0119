// Plays a score on something like a janggu, whose two heads give a boom and a click.
import browser
import ./rules/score { Tap, Weight }

// What's being played, by a name that its caller chose, and which of its cells is sounding.
var playing: Text? = none
var cell: Int? = none

// A browser allows sound only after a click, so this is made for the first tap.
var audio: AudioContext? = none

pub fn is_playing(name: Str) -> Bool { @playing == name }

pub fn is_sounding(name: Str, at: Int) -> Bool { @playing == name and @cell == at }

// A second press stops it.
pub fn toggle(name: Str, taps: List<Tap>) {
  if is_playing(name) {
    play.stop()
    @playing = none
  } else {
    play(name, taps)
  }
}

action play(name: Text, taps: List<Tap>) {
  restart if running

  @playing = name
  for tap in taps {
    @cell = tap.cell
    strike(tap.weight)
    await sleep(tap.time)
  }

  @playing = none
}

fn strike(weight: Weight) {
  match weight {
    :heavy => {
      tone(pitch: 150.0, loudness: 0.6, seconds: 0.35)
      tone(pitch: 420.0, loudness: 0.2, seconds: 0.08)
    }
    :middling => tone(pitch: 300.0, loudness: 0.35, seconds: 0.16)
    :light => tone(pitch: 720.0, loudness: 0.14, seconds: 0.06)
    :silent => {}
  }
}

// A drumhead's pitch falls as its sound dies away.
fn tone(pitch: F64, loudness: F64, seconds: F64) {
  if @audio is none and window.supports("AudioContext") { @audio = AudioContext() }
  context = @audio else return
  now = context.current_time
  head = OscillatorNode(context, type: :triangle)
  head.frequency.set_value_at_time(pitch, now)
  head.frequency.exponential_ramp_to_value_at_time(pitch * 0.55, now + seconds)
  volume = GainNode(context)
  volume.gain.set_value_at_time(loudness, now)
  volume.gain.exponential_ramp_to_value_at_time(0.001, now + seconds)
  head.connect(volume)
  volume.connect(context.destination)
  head.start(now)
  head.stop(now + seconds)
}
