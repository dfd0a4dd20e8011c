// The things that make noises, and the ripples that spread from them.
import ../game
import ../rules/sound { Sound }
import ../rules/time { ticks_per_hour }
import ../shown

const ring_count = 3
const ticks_between_rings = 3.0

// A pig hears a sound at once, so the rings have to be quick to reach it.
const spreading_ticks = 14.0

pub view Ripples() {
  <clipPath id="indoors"><rect x="22" y="106" width="1056" height="434"/></clipPath>
  <g clip-path="url(#indoors)">
    for sound in Sound.all {
      age = shown.age_of(:noise(sound)) else continue
      if age < F64(sound.linger) { <Ripple sound={sound} age={age}/> }
    }
  </g>
}

// A ripple stops at the edge of earshot, and fades for as long as its sound stays in the ears.
view Ripple(sound: Sound, age: F64) {
  <g class="ripple sound-{sound.name}" opacity={(1.0 - age / F64(sound.linger)).sqrt()}>
    for ring in 0..ring_count {
      spread = ease_out((age - F64(ring) * ticks_between_rings) / spreading_ticks)
      <circle cx={sound.x} cy={sound.y} r={spread * F64(sound.reach) * (1.0 - 0.26 * F64(ring))}/>
    }
  </g>
}

fn ease_out(progress: F64) -> F64 {
  left = 1.0 - progress.clamp(0.0, 1.0)
  1.0 - left * left * left
}

fn is_sounding(sound: Sound) -> Bool { shown.is_recent(:noise(sound), 36) }

pub view NoiseMakers() {
  <g class.sounding={is_sounding(:kettle)}><Kettle/></g>
  <g class.sounding={is_sounding(:steps)}><Granny/></g>
  <g class.sounding={is_sounding(:door)}><FrontDoor/></g>
  <g class.sounding={is_sounding(:cuckoo)}><CuckooClock/></g>
  <g class.sounding={is_sounding(:pipes)}><Pipes/></g>
}

view Kettle() {
  <path class="steam" d="M116 386q-8 -10 0 -18t0 -18M127 388q-6 -8 0 -15t0 -15"/>
  <g class="rattles">
    <path d="M68 394q15 -30 30 0" fill="none" stroke="#2a2140" stroke-width="5"/>
    <path fill="#e07f3c" d="M100 408l14 -17l6 3l-12 24z"/>
    <path fill="#ff9f5a" d="M58 424q-2 -35 25 -35t25 35z"/>
    <path
      d="M67 412q1 -11 9 -15"
      fill="none"
      stroke="#ffd9b8"
      stroke-width="3"
      stroke-linecap="round"
    />
  </g>
}

view Granny() {
  <path d="M770 254h150" stroke="#c9a2ff" stroke-width="5" stroke-linecap="round"/>
  <g class="walker">
    <path fill="#f7a8bd" d="M826 252q0 -10 16 -9v9zM850 252q0 -10 16 -9v9z"/>
    <path fill="#c9a2ff" d="M850 176q-20 4 -22 66h44q0 -62 -22 -66z"/>
    <circle cx="863" cy="148" r="8" fill="#e6e3ee"/>
    <circle cx="850" cy="162" r="16" fill="#e6e3ee"/>
    <circle cx="845" cy="166" r="12" fill="#e9b48f"/>
    <circle cx="839" cy="164" r="4" fill="#fff" stroke="#3b2630" stroke-width="1.5"/>
  </g>
}

view FrontDoor() {
  <rect
    x="974"
    y="346"
    width="84"
    height="172"
    rx="3"
    fill="#171a3d"
    stroke="#cdbfd6"
    stroke-width="5"
  />
  <g class="swings">
    <rect x="977" y="349" width="78" height="169" fill="#d9678b"/>
    <path fill="#171a3d" stroke="#f7c5d5" stroke-width="3" d="M994 392a22 22 0 0 1 44 0z"/>
    <rect x="998" y="446" width="36" height="9" rx="2" fill="#e6c27a"/>
    <circle cx="988" cy="432" r="5" fill="#e6c27a"/>
  </g>
}

view CuckooClock() {
  <g transform="translate(605 320)">
    <g class="pendulum">
      <path d="M0 20v28" stroke="#c9a56b" stroke-width="3"/>
      <circle cy="48" r="6" fill="#ffd95e"/>
    </g>
    <path fill="#9c6b48" d="M-24 26v-44l24 -20l24 20v44z"/>
    <path
      d="M-31 -14l31 -26l31 26"
      fill="none"
      stroke="#5e3b2c"
      stroke-width="7"
      stroke-linecap="round"
    />
    <circle cy="8" r="14" fill="#fff3df"/>
    <path
      d="M0 8v-8"
      stroke="#3b2630"
      stroke-width="3"
      transform="rotate({hand_degrees(12) - 90} 0 8)"
    />
    <path d="M0 8v-12" stroke="#3b2630" stroke-width="2" transform="rotate({hand_degrees(1)} 0 8)"/>
    <circle cy="-18" r="7" fill="#3b2630"/>
    <g class="bird">
      <path fill="#ee7f42" d="M-9 -24l-10 -3l7 6l-7 5l10 -1z"/>
      <circle cy="-20" r="11" fill="#ffd95e"/>
      <circle cx="-4" cy="-23" r="1.8" fill="#241a24"/>
    </g>
  </g>
}

// How far a hand has turned since nine o'clock, if it goes round once in this many hours.
fn hand_degrees(hours: Int) -> Int { shown.night.tick * 360 / (hours * ticks_per_hour) }

view Pipes() {
  <g class="rattles">
    <path
      d="M190 116v60q0 14 14 14h8q14 0 14 14v50"
      fill="none"
      stroke="#5fd6b0"
      stroke-width="10"
    />
    <path d="M182 140h16M218 232h16M208 182v16" stroke="#2f8f76" stroke-width="6"/>
    <circle cx="190" cy="164" r="9" fill="#fff3df" stroke="#2f8f76" stroke-width="3"/>
    <path d="M190 164l4 -5" stroke="#c2334d" stroke-width="2"/>
  </g>
}
