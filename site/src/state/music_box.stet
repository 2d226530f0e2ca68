// The page's sounds.
import browser
import ../rules/scenes { Scene }
import ../rules/tune
import ./slots

const middle_c_hertz = 261.63

pub live is_on = slots.wants_music

var audio: AudioContext? = none

// A browser allows sound only once a key or a button has been pressed, or a finger has lifted.
pub action wake() {
  restart if running

  if @audio is none and window.supports("AudioContext") { @audio = AudioContext() }
  context = @audio else return

  // If it refuses, the page stays silent until the next try.
  if context.state != :running {
    await context.resume() catch _ { return }
  }
}

pub fn toggle() { slots.choose_music(not @is_on) }

pub fn play_pin(scene: Scene, pin: Int) { pluck(tune.note(scene, pin), loudness: 0.06) }

pub fn play_fanfare(scene: Scene) {
  for pin in 0..4 {
    pluck(tune.note(scene, pin) + 12, loudness: 0.12, delay: F64(pin) * 0.08)
  }
}

pub fn play_thud() { pluck(-17, loudness: 0.3, seconds: 0.2) }

fn pluck(note: Int, loudness: F64, delay: F64 = 0.0, seconds: F64 = 0.9) {
  context = @audio else return
  if not @is_on or context.state != :running { return }
  Speaker.play(middle_c_hertz * (F64(note) / 12.0).exp2(), loudness, delay, seconds)
}

// Every note goes through this port, so that a test can listen.
pub port Speaker {
  play(hertz: F64, loudness: F64, delay: F64, seconds: F64)
}

pub data WebAudio {}

pub WebAudio is Speaker {
  fn play(self, hertz: F64, loudness: F64, delay: F64, seconds: F64) {
    context = music_box.audio else return
    start = context.current_time + delay
    tone = OscillatorNode(context, frequency: hertz, type: :triangle)
    volume = GainNode(context)
    volume.gain.set_value_at_time(loudness, start)
    volume.gain.exponential_ramp_to_value_at_time(0.001, start + seconds)
    tone.connect(volume)
    volume.connect(context.destination)
    tone.start(start)
    tone.stop(start + seconds)
  }
}
