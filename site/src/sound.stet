// A few soft notes, so that the player can hear the store fill and a ladybug come.
import browser
import storage
import ./rules/event { Kind }

// The notes of a pentatonic scale sound well in any order.
const scale = [523.25, 587.33, 659.25, 783.99, 880.0, 1046.5, 880.0, 659.25]

live muting = storage.slot("muted", false)
pub live is_on = not @muting.value

// A browser allows sound only after a click or a key press, so this is made for the first note.
var audio: AudioContext? = none

pub fn toggle() { @muting.set(@is_on) }

pub fn scent_laid() { glide(300.0, 520.0, 0.12, 0.09) }

pub fn announce(kind: Kind, stored: Int) {
  match kind {
    :stored => glide(scale[stored % scale.size], scale[stored % scale.size], 0.5, 0.035)
    :sighted | :moved_on => glide(190.0, 140.0, 1.1, 0.14)
    :eaten => glide(240.0, 70.0, 0.2, 0.12)
    :routed => glide(330.0, 990.0, 0.4, 0.07)
    else => {}
  }
}

// Plays a note that slides from one pitch to another as it dies away.
fn glide(from: F64, to: F64, seconds: F64, loudness: F64) {
  if not @is_on { return }
  if @audio is none and window.supports("AudioContext") { @audio = AudioContext() }
  context = @audio else return

  (start, end) = (context.current_time, context.current_time + seconds)
  tone = OscillatorNode(context, type: :triangle)
  tone.frequency.set_value_at_time(from, start)
  tone.frequency.exponential_ramp_to_value_at_time(to, end)
  volume = GainNode(context)
  volume.gain.set_value_at_time(loudness, start)
  volume.gain.exponential_ramp_to_value_at_time(0.001, end)
  tone.connect(volume)
  volume.connect(context.destination)
  tone.start(start)
  tone.stop(end)
}
