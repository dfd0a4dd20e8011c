// The six nights, and the stars that each can earn.
import json { Json }
import ./night { Night, Setup }
import ./pig { Pig }
import ./schedule { Noise }
import ./sound { Sound }

pub table Level | title: Str {
  kettle        | "The Kettle"
  cuckoo        | "The Cuckoo"
  gap           | "Mind the Gap"
  both_ends     | "Both Ends"
  old_habits    | "Old Habits"
  full_house    | "Full House"
}

pub Level is Json

pub fn Level.number(self) -> Int { Int(self) + 1 }

pub fn Level.next(self) -> Level? { Level.all.get(Int(self) + 1) }

pub fn Level.briefing(self) -> Str {
  match self {
    :kettle => "You want a midnight snack. But Biscuit is sure that the fridge means lettuce, and says so, loudly, under a sleeping baby. You have until twelve to convince him that it’s the kettle."
    :cuckoo => "Mabel has moved in, and she’s easier to set off. The cuckoo clock is a handy noise to feed them after. Remember, though, that clocks don’t go to bed."
    :gap => "These two already suspect the pipes and the cuckoo, and sounds that come together add up. Teach them what you can, and then pick your moment."
    :both_ends => "Biscuit hears only the kettle, and the Admiral only the hall. Every leaf that teaches one of them sends the other back to the fridge."
    :old_habits => "The sitter fed them by the clock all week, and tonight it leaves no gap. They’ll have to unlearn the cuckoo as well as the fridge."
    :full_house => "Four guinea pigs, five noises, one baby, and the last slice of cake."
  }
}

// This is offered after a night has been lost.
pub table tip(level: Level) -> Str {
  :kettle     => "Feed just after the kettle at 9:12 and at 9:42, and tap soon after each feed. Then tap once more when Biscuit has gone quiet, but before the kettle at 10:12."
  :cuckoo     => "Only the kettle stops at midnight, and it boils just three times. Don’t miss one."
  :gap        => "Both of them hear the footsteps. At midnight, wait for the cuckoo to fade."
  :both_ends  => "The Admiral is a slow learner, so feed after nearly every noise, and fit the taps between."
  :old_habits => "Feed after the door only once the cuckoo has faded, and let the cuckoo disappoint them."
  :full_house => "One feed can follow both the kettle and the door, and so teach all four. Then raid while the house is quiet."
}

pub fn Level.setup(self) -> Setup {
  match self {
    :kettle => Setup {
      pigs: [Pig(:biscuit)],
      schedule: [at(12, :kettle), at(42, :kettle)],
      leaves: 6,
      sleep_depth: 300,
    }
    :cuckoo => Setup {
      pigs: [Pig(:biscuit), Pig(:mabel)],
      schedule: [at(8, :cuckoo), at(20, :kettle), at(36, :cuckoo), at(52, :cuckoo)],
      leaves: 7,
      sleep_depth: 480,
    }
    :gap => Setup {
      pigs: [Pig(:mabel, habit: :pipes, share: 25), Pig(:pickle, habit: :cuckoo, share: 15)],
      schedule: [at(3, :pipes), at(14, :steps), at(27, :cuckoo), at(52, :door)],
      leaves: 6,
      sleep_depth: 560,
    }
    :both_ends => Setup {
      pigs: [Pig(:biscuit), Pig(:admiral)],
      schedule: [at(8, :kettle), at(26, :door), at(46, :steps)],
      leaves: 14,
      sleep_depth: 460,
    }
    :old_habits => Setup {
      pigs: [Pig(:pickle, habit: :cuckoo, share: 50), Pig(:admiral, habit: :cuckoo, share: 50)],
      schedule: [
        at(4, :cuckoo), at(20, :cuckoo), at(24, :door), at(36, :cuckoo), at(46, :steps),
        at(52, :cuckoo),
      ],
      leaves: 12,
      sleep_depth: 1000,
    }
    :full_house => Setup {
      pigs: [
        Pig(:biscuit),
        Pig(:mabel, habit: :pipes, share: 20),
        Pig(:pickle),
        Pig(:admiral, habit: :cuckoo, share: 20),
      ],
      schedule: [at(6, :kettle), at(10, :door), at(24, :cuckoo), at(36, :steps), at(52, :pipes)],
      leaves: 14,
      sleep_depth: 900,
    }
  }
}

fn at(minute: schedule.Minute, sound: Sound) -> Noise { Noise { minute, sound } }

pub table Star | label: Str {
  snack        | "Get the snack"
  sound_asleep | "Keep the baby’s meter under half"
  spare_leaf   | "Have a leaf left over"
}

pub type StarCount = Int where 0 <= it <= 3

pub fn stars(night: Night) -> List<Star> {
  claim result.is_empty() == (night.stage != :over(:snack))
  claim if night.stage == :over(:snack) {
    result.has(:snack)
      and result.has(:sound_asleep) == (2 * night.baby.worst_stirring < night.baby.depth)
      and result.has(:spare_leaf) == (night.pigs.sum(pig => pig.leaves_eaten) < night.leaves_bought)
  }

  // It's their number that's saved, so none may count twice.
  claim every star: Star { result.count(earned => earned == star) <= 1 }

  if night.stage != :over(:snack) { return [] }
  var earned: List<Star> = [:snack]
  if not night.baby.has_been_restless() { earned.push(:sound_asleep) }
  if night.leaves_left > 0 { earned.push(:spare_leaf) }
  earned
}
