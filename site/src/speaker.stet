// Every sound is made here from a few sliding tones. The game can be played without any of them.
import storage
import ./rules/diary { Event }
import ./rules/night { Ending, Night }
import ./rules/pig { Character }
import ./rules/sound { Sound }
import ./stores { muted_key }
import ./synth { Synth, Tone }

const ticks_between_wheeks = 7

live mute_setting = storage.slot(muted_key, false)
pub live is_muted = @mute_setting.value

pub fn toggle_mute() { @mute_setting.set(not @is_muted) }

pub fn play_event(event: Event) {
  match event {
    :noise(sound) => play_noise(sound)
    :leaf(character) => munch(character)
    :lesson(_) => return
  }
}

fn play_noise(sound: Sound) {
  match sound {
    :fridge => {
      tone(170, 60, 0.12, volume: 0.3)
      tone(2300, 2250, 0.15, delay: 0.06, volume: 0.03)
    }
    :kettle => {
      tone(1150, 1650, 1.3, volume: 0.07)
      tone(1165, 1675, 1.3, volume: 0.04)
    }
    :steps => for step in 0..5 {
      tone(190 - step % 2 * 30, 70, 0.12, delay: F64(step) * 0.33, volume: 0.3)
    }
    :door => {
      tone(210, 390, 0.5, volume: 0.04, is_harsh: true)
      tone(140, 50, 0.2, delay: 0.55, volume: 0.35)
    }
    :cuckoo => for i, pitch in [740, 590, 740, 590] {
      tone(pitch, pitch, 0.26, delay: F64(i) * 0.28 + F64(i / 2) * 0.2)
    }
    :pipes => for i in 0..7 {
      tone(240 + i * 97 % 160, 520, 0.1, delay: F64(i) * 0.15, volume: 0.12)
    }
  }
}

fn munch(character: Character) {
  for bite in 0..6 {
    delay = 0.35 + F64(bite) * 0.15 + F64(Int(character)) * 0.04
    tone(900, 300, 0.03, delay: delay, volume: 0.04, is_harsh: true)
  }
}

pub fn play_squeals(night: Night) {
  for pig in night.pigs {
    if pig.is_squealing() { wheek(pig.character) }
  }
}

// This follows each tick. A squeal is voiced as it begins, since it may be over, or the night may,
// before the next round.
pub fn keep_squealing(before: Night, after: Night) {
  if has_new_squealer(before, after) or after.tick % ticks_between_wheeks == 0 {
    play_squeals(after)
  }
}

fn has_new_squealer(before: Night, after: Night) -> Bool {
  for i, pig in after.pigs {
    if pig.is_squealing() and not before.pigs[i].is_squealing() { return true }
  }

  false
}

// Each pig has its own pitch, and comes in a little after its neighbor.
fn wheek(character: Character) {
  pitch = [900, 1100, 1300, 720][Int(character)]
  tone(pitch, pitch * 2, 0.24, delay: F64(Int(character)) * 0.06, volume: 0.035, is_harsh: true)
}

pub fn play_ending(ending: Ending) {
  match ending {
    :snack => for i, pitch in [523, 659, 784, 1047] {
      tone(pitch, pitch, 0.7, delay: F64(i) * 0.16)
    }
    :baby_woke | :squealed => for sob in 0..3 {
      tone(560, 390, 0.55, delay: 0.3 + F64(sob) * 0.6, volume: 0.07, is_harsh: true)
    }
    :let_go | :dozed_off => tone(390, 190, 0.8)
  }
}

fn tone(
  from: Int,
  to: Int,
  length: F64,
  delay: F64 = 0.0,
  volume: F64 = 0.15,
  is_harsh: Bool = false,
) {
  if not @is_muted {
    Synth.play(Tone { from, to, length, delay, volume, is_harsh })
  }
}
