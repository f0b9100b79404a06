// Each star has a note, which rings when its words are sent or heard.
import browser
import ./narration { Line }
import ./rules/cast { Name }

// The notes are from one pentatonic scale, so that any of them sound well together.
table hertz(voice: Name) -> F64 {
  :sable   => 196.0
  :marrow  => 220.0
  :ember   => 261.63
  :halcyon => 293.66
  :quill   => 329.63
  :vesper  => 392.0
  :tern    => 440.0
  :lantern => 523.25
  :nacre   => 587.33
}

// A test puts its own speaker in the browser's place.
pub port Speaker {
  ring(frequency: F64, loudness: F64, seconds: F64)
}

// A loss is short and low, and a relay is quieter than the words themselves.
pub fn ring_for(line: Line) {
  if line.is_loss {
    Speaker.ring(hertz(line.voice) / 2.0, 0.12, 0.35)
  } else {
    Speaker.ring(hertz(line.voice), if line.quote is none { 0.05 } else { 0.12 }, 2.2)
  }
}

pub data BrowserSpeaker {}

pub BrowserSpeaker is Speaker {
  fn ring(self, frequency: F64, loudness: F64, seconds: F64) { play(frequency, loudness, seconds) }
}

// A browser allows sound only after a click or a key press, so this is made for the first note.
var audio: AudioContext? = none

fn play(frequency: F64, loudness: F64, seconds: F64) {
  if @audio is none and window.supports("AudioContext") { @audio = AudioContext() }
  context = @audio else return
  now = context.current_time
  tone = OscillatorNode(context, frequency: frequency, type: :triangle)
  volume = GainNode(context)

  // A note that started at full volume would click.
  volume.gain.set_value_at_time(0.0001, now)
  volume.gain.exponential_ramp_to_value_at_time(loudness, now + 0.02)
  volume.gain.exponential_ramp_to_value_at_time(0.0001, now + seconds)
  tone.connect(volume)
  volume.connect(context.destination)
  tone.start(now)
  tone.stop(now + seconds)
}
