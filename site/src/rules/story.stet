// What a visit taught and how a night ended, in words.
import ./hindsight { Stretch, winning_stretches }
import ./night { Ending, Night }
import ./pig { Character, Pig }
import ./sound { Sound }
import ./time { clock_face }
import ./visits { Visit }

// There's a line for each pig that learned something.
pub fn teachings(visit: Visit) -> List<Text> {
  Character.all.filter_map(character => {
    changes = visit.lessons
      .filter(lesson => lesson.character == character)
      .map(lesson => "{lesson.sound.label.lower_ascii()} {lesson.from} to {lesson.to}")
    if changes.is_empty() { none } else { "{character.label}: {changes.join(", ")}" }
  })
}

pub table headline(ending: Ending) -> Str {
  :snack     => "Cake, in perfect silence"
  :baby_woke => "The baby’s awake"
  :squealed  => "Wheeked!"
  :let_go    => "You lost your nerve"
  :dozed_off => "You dozed off"
}

pub fn account(night: Night, ending: Ending) -> Text {
  match ending {
    :snack => "Not a squeak. You have misled a guinea pig, and you would do it again."
    :baby_woke => "By {clock_face(night.tick)} there had been too much squealing. Leave some quiet between visits, so that the baby can settle."
    :squealed => night.pigs.filter(pig => pig.is_squealing()).map(pig => testimony(pig)).join(" ")
    :let_go => "The cake is right at the back. Keep holding until the button has filled."
    :dozed_off => "One o’clock came, and you never opened the fridge."
  }
}

pub fn post_mortem(at_midnight: Night) -> Text {
  stretches = winning_stretches(at_midnight)
  if not stretches.is_empty() {
    return "A raid would have won if you’d begun it {when(stretches)}."
  }

  names = at_midnight.pigs.filter(pig => not pig.is_fooled()).map(pig => "{pig.character.label}")
  if names.is_empty() { return "No minute would have won." }
  verb = if names.size == 1 { "wasn’t" } else { "weren’t" }
  "No minute would have won. {series(names, "and")} {verb} fooled at midnight."
}

pub fn when(stretches: [Stretch]) -> Text {
  phrases = stretches.map(stretch => {
    (first, last) = ("12:{stretch.first.zero_pad(2)}", "12:{stretch.last.zero_pad(2)}")
    if first == last { "at {first}" } else { "from {first} to {last}" }
  })

  series(phrases, "or")
}

fn series(words: [Text], conjunction: Str) -> Text {
  last = words.size - 1
  if last == 0 { words[0] } else { "{words[..last].join(", ")} {conjunction} {words[last]}" }
}

fn testimony(pig: Pig) -> Text {
  causes = Sound.all
    .filter(sound => pig.is_hearing(sound) and pig.expectation(sound) > 0)
    .map(sound => "the {sound.label.lower_ascii()} ({pig.expectation(sound)})")
  "{pig.character.label} heard {causes.join(" plus ")}, and squeals over {pig.character.threshold}."
}
