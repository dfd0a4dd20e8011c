// One night: an evening of lessons, and then the raid.
import ./baby { Baby, Depth, has_listened }
import ./pig { Pig, has_learned_exactly, has_learned_fairly, is_nearer_fridge }
import ./schedule { Noise }
import ./sound { Sound }
import ./time { last_chance, midnight, ticks_per_second }

// How long the door has to be held to toss lettuce, and to finish the raid.
pub const toss_ticks = 16
pub const raid_ticks = 6 * ticks_per_second

claim toss_ticks * 1000 == 800 * ticks_per_second and raid_ticks * 1000 == 6000 * ticks_per_second

pub data Setup { pigs: List<Pig>, schedule: List<Noise>, leaves: Size, sleep_depth: Depth }

pub type Ending = snack | baby_woke | squealed | let_go | dozed_off
pub type Stage = evening | lurking | raiding | over(Ending)

pub type Night {
  pub readonly schedule: List<Noise>,
  pub readonly pigs: List<Pig>,
  pub readonly baby: Baby,
  pub readonly leaves_bought: Int,
  pub readonly leaves_left: Size,
  pub readonly tick: Size = 0,
  pub readonly stage: Stage = :evening,
  // For how many ticks the fridge has been open, or none if it's shut.
  pub readonly held: Size? = none,
}
  // Every leaf is in the fridge or in exactly one pig.
  claim @leaves_left + @pigs.sum(pig => pig.leaves_eaten) == @leaves_bought
  // The pigs are in their order along the run, so the first is the nearest to the fridge.
  claim every i, pig in @pigs {
    every earlier in 0..i { @pigs[earlier].character.x <= pig.character.x }
  }
  // Each stage keeps to its own hours, so every night comes to an end.
  claim match @stage {
    :evening => @tick < midnight
    :lurking => midnight <= @tick < last_chance and @held is none
    :raiding | :over(:snack) => midnight <= @tick - (@held else 0) < last_chance
    :over(_) => @tick < last_chance + raid_ticks
  }
  // No night goes on with the baby awake, and no ending blames a baby that's asleep.
  claim @baby.is_awake() == (@stage is :over(:baby_woke | :squealed))
  // No raid goes on through a squeal, and none is won over one or with the baby awake.
  claim if @stage is :raiding | :over(:snack) {
    every pig in @pigs { not pig.is_squealing() }
  }
  claim if @stage == :over(:snack) { @held == raid_ticks and not @baby.is_awake() }
  claim if @stage == :raiding { (@held else raid_ticks) < raid_ticks }
  // A raid is never silent for want of being heard. It's in every pig's ears from start to end.
  claim if @stage is :raiding | :over(:snack) {
    every pig in @pigs { pig.echo(:fridge) == Sound.fridge.linger }
  }
  // So nobody gets the snack past a pig that still trusts the fridge.
  claim if @stage == :over(:snack) {
    every pig in @pigs { pig.expectation(:fridge) <= pig.character.threshold }
  }

pub fn Night.new(setup: Setup) -> Night {
  claim is_permutation(result.pigs, setup.pigs)
  claim result.schedule == setup.schedule and result.leaves_left == setup.leaves
  claim result.tick == 0 and result.stage == :evening and result.held is none
  claim result.baby == Baby(setup.sleep_depth)

  Night {
    schedule: setup.schedule,
    pigs: setup.pigs.sorted_by(pig => pig.character.x),
    baby: Baby(setup.sleep_depth),
    leaves_bought: setup.leaves + setup.pigs.sum(pig => pig.leaves_eaten),
    leaves_left: setup.leaves,
  }
}

pub fn Night.is_over(self) -> Bool {
  claim result == (@stage is not :evening | :lurking | :raiding)

  @stage is :over(_)
}

// The fridge, and each sound that's on tonight's schedule.
pub fn Night.sounds(self) -> List<Sound> {
  Sound.all.filter(sound => sound == :fridge or @schedule.any(noise => noise.sound == sound))
}

// After midnight, this begins the raid.
pub fn Night.open_fridge(edit self) {
  claim have_same_lessons(@pigs, old @pigs) and @leaves_left == old @leaves_left
  claim @schedule == old @schedule and @tick == old @tick
  claim @baby == old @baby or @stage == :over(:squealed)

  // Opening the door begins a hold, and puts its sound, and no other, in every pig's ears.
  spec opens = old @stage is not :over(_) and old @held is none
  claim if opens { @held == 0 } else { identical(self, old self) }
  claim every i, pig in @pigs {
    every sound: Sound {
      pig.echo(sound)
        == if opens and sound == :fridge { sound.linger } else { old @pigs[i].echo(sound) }
    }
  }

  claim (@stage == :over(:snack)) == (old @stage == :over(:snack))
  claim if @stage == :raiding and old @stage == :raiding { @held == old @held }
  claim if @stage == :raiding and old @stage != :raiding { old @stage == :lurking and @held == 0 }
  claim if old @stage == :lurking {
    @stage == if has_squealer(@pigs) { Stage.over(:squealed) } else { Stage.raiding }
  } else {
    @stage == old @stage
  }

  if @is_over() or @held is not none { return }
  @held = 0
  sound_out(edit @pigs, :fridge)
  if @stage == :evening { return }
  if @pigs.any(pig => pig.is_squealing()) {
    @baby.wake()
    @stage = :over(:squealed)
  } else {
    @stage = :raiding
  }
}

// There's only one raid, so letting go of it ends the night.
pub fn Night.shut_fridge(edit self) {
  claim identical(self, Night { ..old self, stage: @stage, held: @held })
  claim if old @is_over() { identical(self, old self) } else { @held is none }
  claim @stage == if old @stage == :raiding { Stage.over(:let_go) } else { old @stage }

  if @is_over() { return }
  if @stage == :raiding { @stage = :over(:let_go) }
  @held = none
}

// Whether the coming tick makes this sound. The fridge rattles for as long as it's being raided.
pub fn Night.will_sound(self, sound: Sound) -> Bool {
  claim never panics
  claim if sound == :fridge and @stage == :raiding {
    result
  } else {
    result == schedule.is_due(@schedule, sound, @tick + 1)
  }

  schedule.is_made(@schedule, sound, @tick + 1) or (sound == :fridge and @stage == :raiding)
}

// Whether the coming tick completes a long hold. Both hands are busy in a raid, so that never does.
pub fn Night.will_toss(self) -> Bool {
  claim result == (@stage == :evening and (@held else 0) + 1 == toss_ticks)

  @stage == :evening and @held == toss_ticks - 1
}

// One tick goes by.
pub fn Night.advance(edit self) {
  claim @pigs.size == old @pigs.size
  claim @schedule == old @schedule and @leaves_bought == old @leaves_bought
  claim if old @is_over() { identical(self, old self) } else { @tick == old @tick + 1 }
  claim @leaves_left
    == old @leaves_left - if old @will_toss() { min(old @leaves_left, @pigs.size) } else { 0 }

  // A shut door, a tap and a raid never cost a leaf, or feed a pig.
  claim if old @stage != :evening or (old @held else 0) + 1 < toss_ticks {
    @leaves_left == old @leaves_left
      and every i, pig in @pigs { pig.leaves_eaten == old @pigs[i].leaves_eaten }
  }

  // The door never opens by itself, and only midnight shuts it.
  claim if not old @is_over() {
    if old @held is none or @stage == :lurking {
      @held is none
    } else {
      (@held else 0) == (old @held else 0) + 1
    }
  }

  // No pig goes without while one that's farther from the fridge eats.
  claim every i, pig in @pigs {
    every j, other in @pigs {
      if is_nearer_fridge(pig.character, other.character)
          and other.leaves_eaten > old @pigs[j].leaves_eaten {
        pig.leaves_eaten > old @pigs[i].leaves_eaten
      }
    }
  }

  // A hold that has tossed once has gone past the tick that tosses.
  claim if old @will_toss() { not @will_toss() and (@held else toss_ticks) == toss_ticks }
  claim every i, pig in @pigs { has_learned_fairly(old @pigs[i], pig) }
  claim if not old @is_over() {
    every i, pig in @pigs { has_learned_exactly(old @pigs[i], pig) }
  }

  // A sound enters a pig's ears when it's made within earshot, and at no other time. It stays
  // until it has died away, or the pig eats.
  claim if not old @is_over() {
    every i, pig in @pigs {
      every sound: Sound {
        if old @will_sound(sound) and pig.character.can_hear(sound) {
          pig.echo(sound) == sound.linger
        } else if pig.leaves_eaten > old @pigs[i].leaves_eaten {
          pig.echo(sound) == 0
        } else {
          pig.echo(sound) == max(old @pigs[i].echo(sound) - 1, 0)
        }
      }
    }
  }

  // A raid gains one tick at a time, and it's the only way to the snack.
  claim if @stage is :raiding | :over(:snack) and not old @is_over() {
    old @stage == :raiding and (@held else 0) == (old @held else 0) + 1
  }

  // The baby hears every pig that squeals, and is disturbed by nothing else.
  claim if not old @is_over() and @stage != :over(:squealed) {
    has_listened(old @baby, @baby, @pigs.count(pig => pig.is_squealing()))
  }

  claim if not old @is_over() { (@baby.stirring > old @baby.stirring) == has_squealer(@pigs) }

  // Midnight and each ending come exactly when they're due. A waking baby beats the clock.
  claim match old @stage {
    :evening | :lurking if @baby.is_awake() => @stage == :over(:baby_woke)
    :evening if @tick == midnight => @stage == :lurking
    :lurking if @tick == last_chance => @stage == :over(:dozed_off)
    :raiding if has_squealer(@pigs) => @stage == :over(:squealed)
    :raiding if (old @held else 0) + 1 == raid_ticks => @stage == :over(:snack)
    else => @stage == old @stage
  }

  if @is_over() { return }
  sounds = Sound.all.filter(sound => @will_sound(sound))
  tossed = if @will_toss() { min(@leaves_left, @pigs.size) } else { 0 }

  // When there aren't enough leaves to go round, they go to the pigs that are nearest the fridge.
  for i, edit pig in @pigs { pig.live_through_tick(sounds, gets_leaf: i < tossed) }
  @leaves_left -= tossed
  @tick += 1
  @held = @held.map(ticks => ticks + 1)

  squealers = @pigs.count(pig => pig.is_squealing())
  @baby.listen(squealers)
  @stage = next_stage(@stage, @tick, @held, squealers > 0, @baby.is_awake())
  if @stage == :over(:squealed) { @baby.wake() }

  // A hold that runs into midnight mustn't use up the one raid.
  if @stage == :lurking { @held = none }
}

fn next_stage(stage: Stage, tick: Size, held: Size?, is_noisy: Bool, is_awake: Bool) -> Stage {
  match stage {
    :raiding if is_noisy => :over(:squealed)
    :raiding if held == raid_ticks => :over(:snack)
    :evening | :lurking if is_awake => :over(:baby_woke)
    :evening if tick >= midnight => :lurking
    :lurking if tick >= last_chance => :over(:dozed_off)
    else => stage
  }
}

fn sound_out(edit pigs: List<Pig>, sound: Sound) {
  for edit pig in pigs { pig.hear(sound) }
}

spec fn has_squealer(pigs: [Pig]) -> Bool {
  any pig in pigs { pig.is_squealing() }
}

spec fn have_same_lessons(pigs: [Pig], others: [Pig]) -> Bool {
  pigs.size == others.size and every i, pig in pigs {
    pig.character == others[i].character
      and pig.leaves_eaten == others[i].leaves_eaten
      and every sound: Sound { pig.expectation(sound) == others[i].expectation(sound) }
  }
}
