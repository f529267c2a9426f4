// The salon's noises, which are all made from oscillators.
import browser
import storage

live muting = storage.slot("set-the-curls muted", false)
pub live is_muted = @muting.value

// A browser allows sound only after a click or a key press, so this is made for the first note.
var audio: AudioContext? = none

pub fn toggle() { @muting.set(not @is_muted) }

// A note slides from one pitch to another, and fades. Times are in seconds.
data Note { from: F64, to: F64, length: F64, delay: F64 = 0.0, volume: F64 = 0.12 }

pub fn click() { play(Note { from: 900.0, to: 500.0, length: 0.06 }) }

// Two notes that are a little out of tune throb like a motor.
pub fn hum(time: Duration) {
  for pitch in [98.0, 104.0, 201.0] {
    play(Note { from: pitch, to: pitch * 1.5, length: F64(time.ms()) / 1000.0, volume: 0.07 })
  }
}

pub fn boing() {
  for i in 0..3 {
    pitch = 170.0 + 50.0 * F64(i)
    play(Note { from: pitch, to: pitch * 3.0, length: 0.25, delay: 0.15 + 0.08 * F64(i) })
  }
}

pub fn fanfare() {
  for i, pitch in [523.25, 659.25, 783.99, 1046.5] {
    play(Note { from: pitch, to: pitch, length: 0.5, delay: 0.6 + 0.12 * F64(i) })
  }
}

fn play(note: Note) {
  if @is_muted { return }
  if @audio is none and window.supports("AudioContext") { @audio = AudioContext() }
  context = @audio else return
  start = context.current_time + note.delay
  end = start + note.length

  tone = OscillatorNode(context, type: :triangle)
  tone.frequency.set_value_at_time(note.from, start)
  tone.frequency.exponential_ramp_to_value_at_time(note.to, end)
  volume = GainNode(context)
  volume.gain.set_value_at_time(note.volume, start)
  volume.gain.linear_ramp_to_value_at_time(0.0, end)
  tone.connect(volume)
  volume.connect(context.destination)
  tone.start(start)
  tone.stop(end)
}
