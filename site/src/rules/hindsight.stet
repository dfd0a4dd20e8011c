// When the raid should have begun, which is found by trying every minute.
import ./night { Night, raid_ticks }
import ./time { ticks_per_minute }

// These are minutes past midnight, and both ends are part of the stretch.
pub data Stretch { first: Int, last: Int }

const raiding_minutes = 60

pub fn winning_stretches(at_midnight: Night) -> List<Stretch> {
  var stretches = List<Stretch>(), night = at_midnight
  for minute in 0..raiding_minutes {
    if would_win(copy night) {
      if stretches.last()?.last == minute - 1 {
        stretches[stretches.size - 1].last = minute
      } else {
        stretches.push(Stretch { first: minute, last: minute })
      }
    }

    night = after_ticks(night, ticks_per_minute)
  }

  stretches
}

fn would_win(take night: Night) -> Bool {
  night.open_fridge()
  after_ticks(night, raid_ticks).stage == :over(:snack)
}

fn after_ticks(take night: Night, ticks: Size) -> Night {
  for _ in 0..ticks { night.advance() }
  night
}
