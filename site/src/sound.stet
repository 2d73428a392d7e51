// Every sound is made on the spot, from a few plain tones.
import browser
import storage

live muting = storage.slot("muted", false)
pub live is_muted = @muting.value

// A browser allows sound only after a click or a key press, so this is made for the first note.
var audio: AudioContext? = none

pub fn toggle() { @muting.set(not @is_muted) }

// Larger rooms sound lower.
fn pitch_of(puffs: Int) -> F64 { 760.0 / F64(puffs).pow(0.35) }

pub fn blow(puffs: Int) {
  play(pitch_of(puffs) * 0.4, pitch_of(puffs) * 0.7, 0.22, 0.07)
}

pub fn stick() { play(260.0, 420.0, 0.09, 0.1) }

pub fn join(puffs: Int) {
  play(700.0, 1900.0, 0.05, 0.16)
  play(pitch_of(puffs), pitch_of(puffs), 0.8, 0.1, delay: 0.04)
}

pub fn escape() {
  play(900.0, 2200.0, 0.04, 0.16)
  play(420.0, 110.0, 0.45, 0.1, delay: 0.04)
}

pub fn win() {
  for i, note in [523.25, 659.25, 783.99, 1046.5, 1318.5] {
    play(note, note, 1.1, 0.07, delay: F64(i) * 0.11)
  }
}

// Plays a tone that slides from one frequency to another as it dies away.
fn play(from: F64, to: F64, seconds: F64, loudness: F64, delay: F64 = 0.0) {
  if @is_muted { return }
  if @audio is none and window.supports("AudioContext") { @audio = AudioContext() }
  context = @audio else return
  start = context.current_time + delay
  (tone, volume) = (OscillatorNode(context), GainNode(context))
  tone.frequency.set_value_at_time(from, start)
  tone.frequency.exponential_ramp_to_value_at_time(to, start + seconds)
  volume.gain.set_value_at_time(0.001, start)
  volume.gain.exponential_ramp_to_value_at_time(loudness, start + 0.012)
  volume.gain.exponential_ramp_to_value_at_time(0.001, start + seconds)
  tone.connect(volume)
  volume.connect(context.destination)
  tone.start(start)
  tone.stop(start + seconds)
}
