// What a guinea pig hears, what it learns from that, and when it squeals.
import ./sound { Place, Sound, sound_count }

pub type Percent = Int where 0 <= it <= 100

// A pig squeals at anything over its `threshold`. Each lesson moves an expectation by `quickness`
// percent of the way to 100, or to 0. It sits `x` along the run.
pub table Character | label: Str | threshold: Percent | quickness: Percent | x: Int {
  biscuit           | "Biscuit"  | 40                 | 40                 | 440
  mabel             | "Mabel"    | 30                 | 45                 | 550
  pickle            | "Pickle"   | 20                 | 60                 | 660
  admiral           | "Admiral"  | 45                 | 25                 | 770
}

const run_y = 475

pub fn Character.place(self) -> Place { Place { x: @x, y: run_y } }

pub fn Character.can_hear(self, sound: Sound) -> Bool { sound.reaches(@place()) }

claim every character: Character { character.can_hear(:fridge) }

pub spec fn is_nearer_fridge(one: Character, other: Character) -> Bool {
  Sound.fridge.squared_distance(one.place()) < Sound.fridge.squared_distance(other.place())
}

// The run leads away from the fridge.
claim every one: Character {
  every other: Character { is_nearer_fridge(one, other) == (one.x < other.x) }
}

// A guinea pig is certain that something means lettuce, so its expectations add up to at least
// this.
pub const least_hope = 100

pub type Pig {
  pub readonly character: Character,
  // How strongly each sound makes it expect lettuce.
  expectations: [Percent; sound_count],
  // For how many more ticks each sound will ring in its ears.
  echoes: [Size; sound_count] = [0; sound_count],
  pub readonly leaves_eaten: Size = 0,
}
  claim @expectations.sum() >= least_hope
  claim every sound: Sound { @echoes[Int(sound)] == 0 or @character.can_hear(sound) }

// A pig starts out trusting the fridge, apart from a `share` that it has given to an old habit.
pub fn Pig.new(character: Character, habit: Sound = :fridge, share: Percent = 0) -> Pig {
  claim result.character == character and result.leaves_eaten == 0
  claim every sound: Sound { not result.is_hearing(sound) }

  var expectations: [Percent; sound_count] = [0; sound_count]
  expectations[Int(Sound.fridge)] = least_hope - share
  expectations[Int(habit)] += share
  Pig { character, expectations }
}

pub fn Pig.expectation(self, sound: Sound) -> Percent { @expectations[Int(sound)] }

pub fn Pig.echo(self, sound: Sound) -> Size { @echoes[Int(sound)] }

pub fn Pig.is_hearing(self, sound: Sound) -> Bool {
  claim result == (@echo(sound) != 0)

  @echo(sound) > 0
}

pub fn Pig.is_hearing_anything(self) -> Bool { Sound.all.any(sound => @is_hearing(sound)) }

// The combined strength of the sounds that are in its ears.
pub fn Pig.excitement(self) -> Int {
  Sound.all.sum(sound => if @is_hearing(sound) { @expectation(sound) } else { 0 })
}

pub fn Pig.is_squealing(self) -> Bool {
  claim result
    == (Sound.all.filter(sound => @is_hearing(sound)).sum(sound => @expectation(sound))
      > @character.threshold)

  // No other sound can drown out a fridge that it trusts.
  claim if @echo(:fridge) > 0 and @expectation(:fridge) > @character.threshold { result }

  @excitement() > @character.threshold
}

// Whether it would keep quiet at the fridge, if it heard nothing else.
pub fn Pig.is_fooled(self) -> Bool { @expectation(:fridge) <= @character.threshold }

// How much hope it has beyond the least that it can live with. That's all that it can unlearn.
pub fn Pig.spare_hope(self) -> Int { @expectations.sum() - least_hope }

// A sound teaches nothing by itself. That waits on what follows.
pub fn Pig.hear(edit self, sound: Sound) {
  claim identical(self, Pig { ..old self, echoes: @echoes })
  claim every other: Sound {
    @echo(other)
      == if other == sound and @character.can_hear(sound) { sound.linger } else { old @echo(other) }
  }

  if @character.can_hear(sound) { @echoes[Int(sound)] = sound.linger }
}

// A leaf strengthens every sound that's still in the pig's ears, and puts them out of its mind.
pub fn Pig.eat(edit self) {
  claim @character == old @character and @leaves_eaten == old @leaves_eaten + 1
  claim has_learned_from_leaf(old self, self)
  claim every sound: Sound { @echo(sound) == 0 }

  for sound in Sound.all {
    if not @is_hearing(sound) { continue }
    @expectations[Int(sound)] += lesson(100 - @expectation(sound), @character.quickness)
    @echoes[Int(sound)] = 0
  }

  @leaves_eaten += 1
}

// A tick goes by with no lettuce, and any sound that dies away has let the pig down.
pub fn Pig.wait(edit self) {
  claim @character == old @character and @leaves_eaten == old @leaves_eaten
  claim every sound: Sound { @echo(sound) == max(old @echo(sound) - 1, 0) }
  claim has_learned_from_waiting(old self, self)

  for sound in Sound.all { @fade(sound) }
}

// A leaf lands before the tick's new sounds are made, so only earlier ones get the credit for it.
pub fn Pig.live_through_tick(edit self, sounds: [Sound], gets_leaf: Bool) {
  claim has_learned_fairly(old self, self)
  claim has_learned_exactly(old self, self)
  claim @leaves_eaten == old @leaves_eaten + if gets_leaf { 1 } else { 0 }
  claim every sound: Sound {
    fading = if gets_leaf { 0 } else { max(old @echo(sound) - 1, 0) }
    @echo(sound)
      == if sounds.has(sound) and @character.can_hear(sound) { sound.linger } else { fading }
  }

  if gets_leaf { @eat() } else { @wait() }
  for sound in Sound.all {
    if sounds.has(sound) { @hear(sound) }
  }
}

fn Pig.fade(edit self, sound: Sound) {
  if @echo(sound) == 1 {
    loss = min(lesson(@expectation(sound), @character.quickness), @spare_hope())
    @expectations[Int(sound)] -= loss
  }

  if @is_hearing(sound) { @echoes[Int(sound)] -= 1 }
}

// The part of a gap that one lesson closes. It's rounded up, so that small gaps close too.
fn lesson(gap: Percent, quickness: Percent) -> Percent {
  claim gap * quickness <= result * 100 < gap * quickness + 100
  claim result <= gap
  claim (result > 0) == (gap > 0 and quickness > 0)

  (gap * quickness + 99) / 100
}

// An expectation changes only if its sound was in the pig's ears. It rises only with a leaf, and
// falls only when the sound dies away without one.
pub spec fn has_learned_fairly(before: Pig, after: Pig) -> Bool {
  leaves = after.leaves_eaten - before.leaves_eaten
  after.character == before.character and 0 <= leaves <= 1 and every sound: Sound {
    change = after.expectation(sound) - before.expectation(sound)
    (change <= 0 or (before.is_hearing(sound) and leaves == 1))
      and (change >= 0 or (before.echo(sound) == 1 and leaves == 0))
  }
}

// Every lesson that a tick owes the pig is given, at its full size.
pub spec fn has_learned_exactly(before: Pig, after: Pig) -> Bool {
  if after.leaves_eaten > before.leaves_eaten {
    has_learned_from_leaf(before, after)
  } else {
    has_learned_from_waiting(before, after)
  }
}

spec fn has_learned_from_leaf(before: Pig, after: Pig) -> Bool {
  every sound: Sound {
    expected = before.expectation(sound)
    gain = if before.echo(sound) > 0 {
      lesson(100 - expected, before.character.quickness)
    } else {
      0
    }

    after.expectation(sound) == expected + gain
  }
}

// A loss is cut short only if it leaves the pig with the least hope that it can live with. Losses
// that come together are taken in the order of the sounds, so the fridge's is first.
spec fn has_learned_from_waiting(before: Pig, after: Pig) -> Bool {
  every sound: Sound {
    expected = before.expectation(sound)
    full_loss = if before.echo(sound) == 1 {
      lesson(expected, before.character.quickness)
    } else {
      0
    }

    loss = expected - after.expectation(sound)
    is_spent = after.expectations.sum() == least_hope and keeps_later_sounds(before, after, sound)
    0 <= loss <= full_loss and (loss == full_loss or is_spent)
  }
}

spec fn keeps_later_sounds(before: Pig, after: Pig, sound: Sound) -> Bool {
  every other: Sound {
    Int(other) <= Int(sound) or after.expectation(other) == before.expectation(other)
  }
}
