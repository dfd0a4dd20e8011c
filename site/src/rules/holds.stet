// What a whole press of the button comes to. The claims in night.stet are each about one step, and
// these show that the steps add up to what the player is promised. The page doesn't call them.
import ./night { Night, raid_ticks, toss_ticks }
import ./schedule { is_due }
import ./sound { Sound }
import ./time { midnight }

// A tap tosses nothing, and a long hold tosses once, however long it goes on.
pub fn hold_in_evening(edit night: Night, ticks: Size) {
  proved require night.stage == :evening and night.held is none and night.tick + ticks <= midnight
  claim night.tick == old night.tick + ticks or night.stage == :over(:baby_woke)
  claim night.tick <= old night.tick + ticks and has_tossed_when_due(old night, night)

  night.open_fridge()
  for held in 0..ticks {
    // The count of leaves is right wherever the hold stops, even if the baby cuts it short.
    invariant night.pigs.size == old night.pigs.size and has_tossed_when_due(old night, night)
    invariant night.stage == :over(:baby_woke) or night.tick == old night.tick + held
    invariant night.stage is :lurking | :over(:baby_woke)
      or (night.stage == :evening and night.held == held)

    night.advance()
  }

  night.shut_fridge()
}

spec fn has_tossed_when_due(before: Night, after: Night) -> Bool {
  is_long = after.tick - before.tick >= toss_ticks
  before.leaves_left - after.leaves_left
    == if is_long { min(before.leaves_left, before.pigs.size) } else { 0 }
}

// Returns whether any pig squealed. The snack is won exactly when none did.
pub fn hold_through_raid(edit night: Night) -> Bool {
  proved require night.stage == :lurking
  claim night.stage == :over(if result { :squealed } else { :snack })
  claim result or night.tick == old night.tick + raid_ticks
  claim night.leaves_left == old night.leaves_left

  // The cards can be trusted. It takes a "Fooled" on every one, and in a quiet house that's enough.
  spec is_sure = are_all_fooled(old night) and is_lull(old night) and stays_quiet(old night)
  claim if not are_all_fooled(old night) { result }
  claim if is_sure { not result }

  night.open_fridge()
  var has_squealed = night.pigs.any(pig => pig.is_squealing())
  for held in 0..raid_ticks {
    invariant night.leaves_left == old night.leaves_left and night.schedule == old night.schedule
    invariant if is_sure {
      not has_squealed and are_all_fooled(night) and is_lull(night)
    }

    invariant if has_squealed {
      night.stage == :over(:squealed)
    } else {
      night.stage is :raiding | :over(:snack)
        and night.held == held
        and night.tick == old night.tick + held
    }

    night.advance()
    if night.pigs.any(pig => pig.is_squealing()) { has_squealed = true }
  }

  night.shut_fridge()
  has_squealed
}

spec fn are_all_fooled(night: Night) -> Bool {
  every pig in night.pigs { pig.is_fooled() }
}

// No pig has any of the household's noises in its ears.
spec fn is_lull(night: Night) -> Bool {
  every pig in night.pigs {
    every sound: Sound { sound == :fridge or pig.echo(sound) == 0 }
  }
}

// No noise is due for as long as a raid would take.
spec fn stays_quiet(night: Night) -> Bool {
  every tick in night.tick + 1..=night.tick + raid_ticks {
    every sound: Sound { not is_due(night.schedule, sound, tick) }
  }
}
