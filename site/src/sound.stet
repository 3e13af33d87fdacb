// Height is pitch, at a semitone to the meter, so a sluice is two notes sliding into unison.
import browser
import storage
import ./play/session { Event }
import ./rules/height { Height, meter }

live muted = storage.slot("muted", false)
pub live is_on = not @muted.value

// A browser allows sound only after a click or a key press, so this is made for the first note.
var audio: AudioContext? = none

pub fn toggle() { @muted.set(@is_on) }

pub fn play(event: Event) {
  if not @is_on { return }
  match event {
    :traded(ship, partner, seconds) => {
      unison = pitch((ship + partner) / 2)
      slide(pitch(ship), unison, seconds)
      slide(pitch(partner), unison, seconds)
    }
    :landed => slide(150.0, 70.0, 0.06)
    :struck => for from in [62.0, 93.0, 131.0, 185.0] { slide(from, from / 3.0, 0.25) }
    :delivered => for note in [130.8, 196.0, 261.6, 329.6] { slide(note * 0.99, note, 0.8) }
  }
}

fn pitch(height: Height) -> F64 { 196.0 * (F64(height) / F64(meter) / 12.0).exp2() }

expect pitch(12 * meter).is_near(2.0 * pitch(0), 0.001)

fn slide(from: F64, to: F64, seconds: F64) {
  if @audio is none and window.supports("AudioContext") { @audio = AudioContext() }
  context = @audio else return
  start = context.current_time
  (arrival, end) = (start + seconds, start + seconds + 0.35)

  tone = OscillatorNode(context, type: :triangle)
  tone.frequency.set_value_at_time(from, start)
  tone.frequency.exponential_ramp_to_value_at_time(to, arrival)

  volume = GainNode(context)
  volume.gain.set_value_at_time(0.0, start)
  volume.gain.linear_ramp_to_value_at_time(0.07, start + 0.03)
  volume.gain.set_value_at_time(0.07, arrival)
  volume.gain.exponential_ramp_to_value_at_time(0.001, end)

  tone.connect(volume)
  volume.connect(context.destination)
  tone.start(start)
  tone.stop(end)
}
