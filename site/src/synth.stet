// The browser's audio is behind a port, so that a test can listen to what's played.
import browser

// A tone slides between two pitches in hertz. Its times are in seconds.
pub data Tone { from: Int, to: Int, length: F64, delay: F64, volume: F64, is_harsh: Bool }

pub port Synth {
  // A browser allows sound only from a click or a key press, so one of those has to call this.
  // Any of them may be the first, in a night that has come back.
  switch_on()
  play(tone: Tone)
}

var audio: AudioContext? = none

action close(context: AudioContext) {
  overlap if running

  await context.close()
}

pub data WebAudio {}

pub WebAudio is Synth {
  fn switch_on(self) {
    // Esc and a finger that's still down don't count, and audio that they began is held back.
    // Resuming it would play all that it has missed at once.
    if synth.audio is some(context) and context.state == :suspended {
      synth.audio = none
      close(context)
    }

    if synth.audio is none and window.supports("AudioContext") { synth.audio = AudioContext() }
  }

  fn play(self, tone: Tone) {
    context = synth.audio else return
    start = context.current_time + tone.delay
    end = start + tone.length

    wave = OscillatorNode(context, type: if tone.is_harsh { :sawtooth } else { :triangle })
    wave.frequency.set_value_at_time(F64(tone.from), start)
    wave.frequency.exponential_ramp_to_value_at_time(F64(tone.to), end)
    loudness = GainNode(context)
    loudness.gain.set_value_at_time(0.0, start)
    loudness.gain.linear_ramp_to_value_at_time(tone.volume, start + tone.length * 0.15)
    loudness.gain.linear_ramp_to_value_at_time(0.0, end)

    wave.connect(loudness)
    loudness.connect(context.destination)
    wave.start(start)
    wave.stop(end)
  }
}
