// A guinea pig in its place, with all that's going on in and over its head.
import ../game
import ../rules/diary { Lesson }
import ../rules/pig { Character, Pig }
import ../rules/sound { Sound }
import ../shown
import ../sound_icon { SoundIcon }
import ./creatures { GuineaPig, mood_of }

const flight_ticks = 7
const munching_ticks = 32
const lesson_ticks = 36.0

pub view Resident(pig: Pig) {
  live place = pig.character.place()
  live is_fed = shown.is_recent(:leaf(pig.character), munching_ticks)
  live is_catching = shown.is_recent(:leaf(pig.character), flight_ticks)

  <g class="resident" transform="translate({@place.x} {@place.y})">
    <GuineaPig character={pig.character} mood={mood_of(pig, @is_fed and not @is_catching)}/>
    <Ears pig={pig}/>
    if @is_catching { <FlyingLeaf character={pig.character}/> }
    if pig.is_squealing() {
      <text class="wheek" y="-76">"WHEEK!"</text>
    }
    <Lessons character={pig.character}/>
  </g>
}

// The sounds that are in its ears, which are the ones that a leaf would teach it.
view Ears(pig: Pig) {
  live sounds = Sound.all.filter(sound => pig.is_hearing(sound))

  for i, sound in @sounds key sound.name {
    <g
      class="in-ear sound-{sound.name}"
      transform="translate({i * 28 - (@sounds.size - 1) * 14} -54)"
    >
      <circle r="15"/>
      <SoundIcon sound={sound} x="-10" y="-10" width="20" height="20"/>
    </g>
  }
}

view FlyingLeaf(character: Character) {
  live flown = (shown.age_of(:leaf(character)) else 0.0) / F64(flight_ticks)
  live x = F64(Sound.fridge.x - character.x) * (1.0 - @flown) - 50.0 * @flown
  live y = -60.0 + 75.0 * @flown - 320.0 * @flown * (1.0 - @flown)

  <path
    class="flying-leaf"
    d="M-18 0q4 -9 10 -8q2 -9 10 -5q7 -4 10 3q9 3 5 10q4 7 -5 10q-3 7 -10 3q-8 4 -10 -5q-6 1 -10 -8h28M-4 0l8 -7M-4 0l8 7"
    transform="translate({@x} {@y}) rotate({@flown * 360.0})"
  />
}

view Lessons(character: Character) {
  for i, recent in recent_lessons(character) key i {
    (lesson, age) = recent
    change = lesson.to - lesson.from
    <text
      class="lesson sound-{lesson.sound.name}"
      y={-102 - i * 19}
      opacity={min((lesson_ticks - age) / 10.0, 1.0)}
    >
      "{lesson.sound.label} {if change > 0 { "+" } else { "−" }}{change.abs()}"
    </text>
  }
}

// Each lesson that's still worth showing, and its age in ticks.
fn recent_lessons(character: Character) -> List<(Lesson, F64)> {
  shown.diary.filter_map(entry => {
    :lesson(lesson) = entry.event else return none
    age = shown.now - F64(entry.tick)
    if lesson.character == character and age < lesson_ticks { (lesson, age) } else { none }
  })
}
