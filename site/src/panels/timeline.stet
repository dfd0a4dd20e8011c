// The hour's noises laid along a strip, with a hand that sweeps across it.
import icons { Icon }
import ../clock
import ../game
import ../rules/night { Night, raid_ticks }
import ../rules/schedule { Noise }
import ../rules/time { clock_face, ticks_per_hour }
import ../shown
import ../sound_icon { SoundIcon }

pub view Timeline() {
  <div class="timeline">
    <TimeOfNight/>
    <div class="strip">
      <ol aria-label="Every hour’s noises">
        for noise in shown.night.schedule key "{noise.sound.name}{noise.minute}" {
          <Marker noise={noise} is_due={noise.is_in_hour_of(shown.night.tick)}/>
        }
      </ol>
      if raid_start(shown.night) is some(start) { <RaidSpan start={start % ticks_per_hour}/> }
      <div class="hand" style.left="{share_of_hour(shown.night.tick % ticks_per_hour)}%"></div>
    </div>
    <ClockButtons/>
    <SoundKey/>
  </div>
}

pub view TimeOfNight() {
  <p class="clock">{clock_face(shown.night.tick)}</p>
}

// On a crowded night, neither the markers nor the pigs' cards have room for the sounds' names.
pub view SoundKey() {
  <ul class="key" aria-label="Tonight’s sounds">
    for sound in shown.night.sounds() key sound.name {
      <li class="sound-{sound.name}"><SoundIcon sound={sound}/>{sound.label}</li>
    }
  </ul>
}

view ClockButtons() {
  <button
    class="icon ghost"
    aria-label="Pause"
    data-tip="Pause"
    data-tip-keys="Esc"
    disabled={not clock.is_running}
    on.click={game.pause()}
  >
    <Icon name={icons.pause}/>
  </button>
  <button
    class="icon ghost"
    aria-label="Hurry to midnight"
    data-tip="Hurry to midnight"
    aria-pressed={clock.is_hurrying}
    disabled={not clock.is_evening_running}
    on.click={clock.toggle_hurry()}
  >
    <Icon name={icons.fast_forward}/>
  </button>
}

// A marker is as long as its sound stays in the ears.
view Marker(noise: Noise, is_due: Bool) {
  live note = if noise.sound.goes_on_at_midnight() { "all night" } else { "until midnight" }
  live description = "{noise.sound.label} at {noise.minute} past, {@note}"

  <li
    class="marker sound-{noise.sound.name}"
    class.abed={not is_due}
    style.left="{share_of_hour(noise.tick_in_hour())}%"
    style.width="{share_of_hour(noise.sound.linger)}%"
    aria-label={@description}
    tabindex="0"
    data-tip={@description}
  >
    <SoundIcon sound={noise.sound}/>
    if noise.sound.goes_on_at_midnight() { <Icon class="moon" name={icons.moon}/> }
  </li>
}

// The stretch that the raid covers, or would if it began now. It wraps round at the hour.
view RaidSpan(start: Int) {
  for offset in [0, ticks_per_hour] {
    <div
      class="raid-span"
      style.left="{share_of_hour(start - offset)}%"
      style.width="{share_of_hour(raid_ticks)}%"
    ></div>
  }
}

fn raid_start(night: Night) -> Int? {
  if night.stage is :lurking | :raiding { night.tick - (night.held else 0) } else { none }
}

fn share_of_hour(ticks: Int) -> F64 { F64(ticks) * 100.0 / F64(ticks_per_hour) }
