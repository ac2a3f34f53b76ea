// The kitchen's few sounds, each made on the spot from a sliding tone.
import browser
import storage
import ./rules/night { Happening }

live muting = storage.slot("muted", false)
pub live is_muted = @muting.value

var audio: AudioContext? = none

// When the same thing happens to many blobs at once, it's heard only once in this many seconds.
const shortest_gap = 0.09
var last_played = Map<Happening, F64>()

pub data Note { from: F64, to: F64, seconds: F64, volume: F64 }

table note_for(what: Happening) -> Note {
  :ate        => Note { from: 320.0, to: 760.0, seconds: 0.09, volume: 0.12 }
  :landed     => Note { from: 150.0, to: 45.0, seconds: 0.22, volume: 0.3 }
  :dried      => Note { from: 1500.0, to: 900.0, seconds: 0.04, volume: 0.04 }
  :tore       => Note { from: 620.0, to: 170.0, seconds: 0.11, volume: 0.14 }
  :merged     => Note { from: 140.0, to: 380.0, seconds: 0.16, volume: 0.16 }
  :spoon_down => Note { from: 1760.0, to: 1740.0, seconds: 0.5, volume: 0.06 }
  :latched    => Note { from: 1047.0, to: 1320.0, seconds: 0.7, volume: 0.1 }
}

pub fn toggle() {
  @muting.set(not @is_muted)
  wake()
}

// A browser only lets sound begin during a click, a tap or a key press.
pub action wake() {
  overlap if running

  if @is_muted or not window.supports("AudioContext") { return }
  if @audio is none { @audio = AudioContext() }
  context = @audio else return
  if context.state == :running { return }

  // If the browser refuses, the night is silent until the next try.
  await context.resume() catch _ {}
}

pub fn play(what: Happening) {
  now = @audio?.current_time else return
  if @last_played.get(what) is some(last) and now - last < shortest_gap { return }
  @last_played[what] = now
  ring(note_for(what), 0.0)
}

pub fn bubble() {
  pitch = F64(160 + Random.below(220))
  ring(Note { from: pitch, to: pitch * 1.7, seconds: 0.07, volume: 0.03 }, 0.0)
}

pub fn greet_the_morning() {
  for i, pitch in [392.0, 494.0, 587.0, 784.0, 988.0] {
    ring(Note { from: pitch, to: pitch, seconds: 1.4, volume: 0.07 }, F64(i) * 0.17)
  }
}

// A fanfare, which follows the morning's greeting.
pub fn cheer() {
  for (pitch, delay, seconds) in [
    (784.0, 1.6, 0.2), (784.0, 1.8, 0.2), (988.0, 2.0, 0.2), (1175.0, 2.2, 0.5), (1568.0, 2.6, 1.8),
  ] {
    ring(Note { from: pitch, to: pitch, seconds, volume: 0.08 }, delay)
  }
}

fn ring(note: Note, delay: F64) {
  context = @audio else return
  if @is_muted or context.state != :running { return }
  Speaker.start(note, delay)
}

// Every tone starts here, where a test can listen for it.
pub port Speaker {
  start(note: Note, delay: F64)
}

pub data BrowserSpeaker {}

pub BrowserSpeaker is Speaker {
  fn start(self, note: Note, delay: F64) { start_tone(note, delay) }
}

fn start_tone(note: Note, delay: F64) {
  context = @audio else return
  (start, end) = (context.current_time + delay, context.current_time + delay + note.seconds)
  tone = OscillatorNode(context, type: :sine)
  tone.frequency.set_value_at_time(note.from, start)
  tone.frequency.exponential_ramp_to_value_at_time(note.to, end)
  volume = GainNode(context, gain: 0.0)
  volume.gain.set_value_at_time(0.0, start)
  volume.gain.linear_ramp_to_value_at_time(note.volume, start + 0.008)
  volume.gain.exponential_ramp_to_value_at_time(0.001, end)
  tone.connect(volume)
  volume.connect(context.destination)
  tone.start(start)
  tone.stop(end)
}
