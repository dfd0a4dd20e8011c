// When the night is over, a pig's bars give way to a graph of how they got there.
import ../game
import ../rules/diary { history }
import ../rules/pig { Pig }
import ../rules/sound { Sound }
import ../rules/time { clock_face, ticks_per_hour }
import ../shown

pub view Curves(pig: Pig, sounds: List<Sound>) {
  // The graph ends with the hour of the last lesson, since the rest of it would be flat.
  live last_lesson = shown.diary.last_where(entry => entry.event is :lesson(_))?.tick else 0
  live end = (@last_lesson / ticks_per_hour + 1) * ticks_per_hour

  <figure class="curves">
    <svg
      viewBox="0 -5 {@end} 110"
      preserveAspectRatio="none"
      role="img"
      aria-label="What {pig.character.label} learned tonight"
    >
      <path class="threshold" d="M0 {100 - pig.character.threshold}H{@end}"/>
      for sound in sounds key sound.name {
        if not pig.character.can_hear(sound) { continue }
        <path
          class="curve sound-{sound.name}"
          d={staircase(history(shown.diary, pig, sound), @end)}
        />
      }
    </svg>
    <figcaption><span>{clock_face(0)}</span><span>{clock_face(@end)}</span></figcaption>
  </figure>
}

fn staircase(points: [(Int, Int)], end: Int) -> Text {
  var path = ""
  for point in points {
    (tick, value) = point
    path.add(if path.is_empty() { "M{tick} {100 - value}" } else { "H{tick}V{100 - value}" })
  }

  "{path}H{end}"
}
