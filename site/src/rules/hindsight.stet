// When the raid should have begun, which is found by trying every minute.
import ./attempt { after_step }
import ./night { Night, raid_ticks }
import ./time { ticks_per_minute }

// These are minutes past midnight, and both ends are part of the stretch.
pub data Stretch { first: Int, last: Int }

const raiding_minutes = 60

pub fn winning_stretches(at_midnight: Night) -> List<Stretch> {
  claim every minute in 0..60 { is_listed(result, minute) == raid_wins(at_midnight, minute) }

  // The stretches are in order, within the hour, and as long as they can be.
  claim are_apart(result, 60)

  var stretches = List<Stretch>(), night = at_midnight
  for minute in 0..raiding_minutes {
    invariant night == waited(at_midnight, minute * ticks_per_minute)
      and are_apart(stretches, minute)
    invariant every earlier in 0..minute {
      is_listed(stretches, earlier) == raid_wins(at_midnight, earlier)
    }

    if would_win(copy night) {
      if stretches.last()?.last == minute - 1 {
        stretches[stretches.size - 1].last = minute
      } else {
        stretches.push(Stretch { first: minute, last: minute })
      }
    }

    night = after_ticks(night, ticks_per_minute)
  }

  stretches
}

fn would_win(take night: Night) -> Bool {
  after_ticks(after_step(night, :open), raid_ticks).stage == :over(:snack)
}

fn after_ticks(take night: Night, ticks: Size) -> Night {
  claim result == waited(old night, ticks)

  for done in 0..ticks {
    invariant night == waited(old night, done)

    night = after_step(night, :tick)
  }

  night
}

// The player waits until this minute past midnight, opens the fridge, and holds it for six seconds.
spec fn raid_wins(at_midnight: Night, minute: Int) -> Bool {
  opened = after_step(waited(at_midnight, minute * ticks_per_minute), :open)
  waited(opened, raid_ticks).stage == :over(:snack)
}

spec fn waited(night: Night, ticks: Int) -> Night {
  if ticks <= 0 { night } else { after_step(waited(night, ticks - 1), :tick) }
}

spec fn is_listed(stretches: [Stretch], minute: Int) -> Bool {
  any stretch in stretches { stretch.first <= minute <= stretch.last }
}

spec fn are_apart(stretches: [Stretch], end: Int) -> Bool {
  every i, stretch in stretches {
    0 <= stretch.first <= stretch.last < end
      and (i == 0 or stretches[i - 1].last + 1 < stretch.first)
  }
}
