// The game's sounds, which are all made on the spot.
import browser
import storage
import ./game { Outcome }

live setting = storage.slot("sound", true)
pub live is_on = @setting.value

// A browser allows sound only after a click or a key press, so this is made for the first move.
var audio: AudioContext? = none

pub fn toggle() { @setting.set(not @is_on) }

// A thud, a patter of drops, and then a few notes if the game is over.
pub fn play_move(outcome: Outcome) {
  if not @is_on { return }
  if @audio is none and window.supports("AudioContext") { @audio = AudioContext() }
  context = @audio else return
  ring(context, 90.0, seconds: 0.2, delay: 0.15, loudness: 0.3)
  for drop in 0..22 {
    delay = 0.3 + 0.06 * F64(drop) + F64(Random.below(50)) / 1000.0
    ring(context, F64(900 + Random.below(1400)), seconds: 0.06, delay: delay, loudness: 0.02)
  }

  for index, pitch in tune(outcome) { ring(context, pitch, delay: 1.9 + 0.16 * F64(index)) }
}

fn tune(outcome: Outcome) -> List<F64> {
  match outcome {
    :playing => []
    :won => [392.0, 493.9, 587.3, 784.0]
    :flooded | :out_of_rain => [293.7, 233.1]
  }
}

fn ring(
  context: AudioContext,
  pitch: F64,
  seconds: F64 = 1.2,
  delay: F64 = 0.0,
  loudness: F64 = 0.1,
) {
  start = context.current_time + delay
  tone = OscillatorNode(context, frequency: pitch, type: :sine)
  volume = GainNode(context)
  volume.gain.set_value_at_time(loudness, start)
  volume.gain.exponential_ramp_to_value_at_time(0.001, start + seconds)
  tone.connect(volume)
  volume.connect(context.destination)
  tone.start(start)
  tone.stop(start + seconds)
}
