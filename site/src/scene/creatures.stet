// The guinea pigs and the baby.
import ../rules/baby { Baby }
import ../rules/pig { Character, Pig }

pub type Mood = calm | listening | squealing | munching

// A guinea pig is drawn around the origin, facing the fridge.
pub view GuineaPig(character: Character, mood: Mood) {
  <g class="pig coat-{character.name} mood-{mood.name}">
    <g class="figure">
      <ellipse class="skin" cx="-20" cy="29" rx="8" ry="4"/>
      <ellipse class="skin" cx="27" cy="29" rx="9" ry="4"/>
      <path
        class="coat"
        d="M-50 4C-47 -14 -32 -28 -12 -28C0 -28 6 -31 18 -30C40 -28 50 -12 49 4C48 22 36 29 18 29H-16C-34 28 -52 20 -50 4z"
      />
      <path
        class="patch"
        d="M2 -29C8 -30 12 -31 18 -30C40 -28 50 -12 49 4C48 18 42 24 33 27C14 18 20 -8 2 -29z"
      />
      <path
        class="blaze"
        d="M-50 4C-48 -8 -41 -18 -31 -24C-37 -12 -39 -4 -32 6C-26 14 -22 22 -24 28C-38 25 -52 18 -50 4z"
      />
      if character == :pickle {
        <path class="patch" d="M-24 -25l-5 -14l10 7l3 -13l6 12l10 -8l-2 13z"/>
      }
      <path class="ear" d="M-13 -20C-12 -36 8 -34 5 -20C3 -11 -9 -10 -13 -20z"/>
      <circle class="cheek" cx="-22" cy="9" r="6"/>
      <Face mood={mood}/>
    </g>
  </g>
}

view Face(mood: Mood) {
  if mood == :munching {
    <path class="line" d="M-33 -5q5 -7 10 0"/>
    <path class="leaf" d="M-44 14q-10 -12 -22 -2q-2 14 12 12q8 -2 10 -10z"/>
  } else {
    <circle class="eye" cx="-28" cy="-6" r={if mood == :calm { 4.4 } else { 5.6 }}/>
    <circle fill="#fff" cx="-29.6" cy="-7.8" r="1.6"/>
  }
  if mood == :squealing {
    <ellipse fill="#6b2233" cx="-42" cy="14" rx="5.5" ry="7"/>
    <rect fill="#fff" x="-44.5" y="7.5" width="5" height="5" rx="1"/>
  } else {
    <path class="line" d="M-47 11q4 5 9 2"/>
  }
  <ellipse class="skin" cx="-49" cy="3" rx="3.6" ry="3"/>
  <path class="whiskers" d="M-50 6l-13 -3M-50 8l-13 4"/>
}

pub fn mood_of(pig: Pig, is_munching: Bool) -> Mood {
  if pig.is_squealing() { return :squealing }
  if is_munching { return :munching }
  if pig.is_hearing_anything() { :listening } else { :calm }
}

pub view Cot(baby: Baby) {
  <g
    class="cot"
    class.restless={baby.is_restless()}
    class.awake={baby.is_awake()}
    transform="translate(550 200)"
  >
    <rect x="-72" y="22" width="144" height="14" rx="5" fill="#e9e2f5"/>
    <ellipse cx="-40" cy="19" rx="29" ry="9" fill="#fff"/>
    <g class="sleeper">
      <path fill="#8fc7e8" d="M-22 24C-22 -8 20 -10 38 2C50 -2 60 8 60 24z"/>
      <circle class="head" cx="-36" cy="-2" r="23"/>
      <path class="line" d="M-38 -25q-2 -9 6 -8q4 3 -1 5"/>
      <circle class="cheek" cx="-50" cy="6" r="4"/>
      <circle class="cheek" cx="-22" cy="6" r="4"/>
      if baby.is_awake() {
        <path class="line" d="M-50 -10l8 4l-8 3M-22 -10l-8 4l8 3"/>
        <ellipse fill="#6b2233" cx="-36" cy="9" rx="8" ry="7"/>
      } else if baby.is_restless() {
        <path class="line" d="M-50 -3h9M-31 -3h9M-49 -9l7 -3M-23 -9l-7 -3M-40 11q4 -5 8 0"/>
      } else {
        <path class="line" d="M-50 -4q4 5 9 0M-31 -4q4 5 9 0M-39 9q3 3 6 0"/>
      }
    </g>
    <path
      class="rails"
      d="M-76 54V-18M76 54V-8M-76 40H76M-76 22H76M-51 22v18M-25 22v18M0 22v18M25 22v18M51 22v18"
    />
    <text class="snore" x="10" y="-40">
      if baby.is_awake() { "WAAAH!" } else if baby.is_restless() { "mmh…" } else { "z z Z" }
    </text>
  </g>
}
