// A few soft gongs, as a shadow play's orchestra might strike them.
import browser
import storage
import ./game { Game }

// Each round's note is a step lower, so the tune sinks with the light. These are in hertz.
const scale = [880.0, 784.0, 659.3, 587.3, 523.3, 440.0, 392.0, 329.6]
const applause = [392.0, 523.3, 659.3, 784.0, 1046.5]
const consolation = [293.7, 261.6, 220.0]

live muted = storage.slot("muted", false)
pub live is_on = not @muted.value

// A browser allows sound only after a click or a key press, so this is made for the first note.
var audio: AudioContext? = none

pub fn toggle() { @muted.set(@is_on) }

pub fn mark_round(playing: Game) {
  strike(scale[playing.draft.step - 1])
  if playing.draft.is_over() { play_closing_tune(playing.leaders().has(:you)) }
}

// Each note is struck only when it's due, so muting stops the rest.
action play_closing_tune(is_won: Bool) {
  restart if running

  await sleep(1s)
  tune: List<F64> = if is_won { applause } else { consolation }
  for pitch in tune {
    strike(pitch)
    await sleep(200ms)
  }
}

fn strike(pitch: F64) {
  if @is_on { Gong.strike(pitch) }
}

// This is a port so that a test can listen.
pub port Gong {
  strike(pitch: F64)
}

pub data BrowserGong {}

pub BrowserGong is Gong {
  fn strike(self, pitch: F64) { play_note(pitch) }
}

fn play_note(pitch: F64) {
  if @audio is none and window.supports("AudioContext") { @audio = AudioContext() }
  context = @audio else return
  start = context.current_time
  ring(context, pitch, 0.1, start, 1.8)

  // An overtone that's out of tune is what makes it sound like metal.
  ring(context, pitch * 2.76, 0.025, start, 0.5)
}

fn ring(context: AudioContext, frequency: F64, loudness: F64, start: F64, seconds: F64) {
  tone = OscillatorNode(context, frequency: frequency)
  volume = GainNode(context, gain: 0.0)
  volume.gain.set_value_at_time(loudness, start)
  volume.gain.exponential_ramp_to_value_at_time(0.0005, start + seconds)
  tone.connect(volume)
  volume.connect(context.destination)
  tone.start(start)
  tone.stop(start + seconds)
}
