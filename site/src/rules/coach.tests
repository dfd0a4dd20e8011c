import random
import ./levels { Level }
import ./night { raid_ticks }
import ./playing { hold, run, run_until }

// Plays the first night as told, by someone who reads the advice only once in so many ticks.
fn obey(slowness: Int, ignored_ticks: Int) -> Night {
  var night = Night(Level.kettle.setup())
  while not night.is_over() {
    advice = advise(night)
    if night.tick >= ignored_ticks and night.tick % slowness == 0 {
      if advice is some(:feed | :peek | :raid) { night.open_fridge() }
      if advice is not some(:feed | :raid) { night.shut_fridge() }
    }

    night.advance()
  }

  night
}

test "doing as the coach says wins the first night, even slowly and after missing an hour" {
  night = obey(each(1, 7, 15, 25), each(0, 480))
  expect night.stage == :over(:snack)
}

test "the coach says so when the lettuce has been wasted" {
  var night = Night(Level.kettle.setup())
  for _ in 0..6 { hold(edit night, toss_ticks) }
  run(edit night, 60)
  expect advise(night) == :no_lettuce
  while night.stage == :evening { night.advance() }
  expect advise(night) == :hopeless
}

fn first_night_at(tick: Int) -> Night {
  var night = Night(Level.kettle.setup())
  run(edit night, tick)
  night
}

// The kettle boils on tick 96, and fades on tick 156.
test "the coach doesn't urge on a hold that has already tossed, or that began too late" {
  (start, length) = each((60, 40), (150, 1))
  var night = first_night_at(start)
  night.open_fridge()
  run(edit night, length)
  expect night.pigs[0].is_hearing(:kettle) and advise(night) == :let_go
}

test "the coach doesn't wait for a kettle once the last one has boiled" {
  expect advise(first_night_at(1295)) == :await_kettle
  expect advise(first_night_at(1360)) == :no_kettle
}

test "the coach doesn't give up at midnight on a tap that's about to fool him" {
  var night = first_night_at(0)
  for (start, length) in [(1060, 16), (1100, 1), (1300, 16), (1380, 1), (1430, 1)] {
    run_until(edit night, start)
    hold(edit night, length)
  }

  run(edit night, 10)
  expect night.stage == :lurking and advise(night) == :let_it_sink_in
  run(edit night, 20)
  expect advise(night) == :raid
}

fn wins_raid(take night: Night) -> Bool {
  night.open_fridge()
  run(edit night, raid_ticks)
  night.stage == :over(:snack)
}

// Plays on from the advice, to see that it comes true. The baby can always cut that short.
fn comes_true(advice: Advice, take night: Night) -> Bool {
  before = copy night
  pig = before.pigs[0]
  is_kept = match advice {
    :feed => {
      night.open_fridge()
      run(edit night, toss_ticks)
      night.pigs[0].expectation(:kettle) > pig.expectation(:kettle)
    }
    :let_go => {
      run(edit night, toss_ticks)
      is_fed = night.leaves_left < before.leaves_left
      teaches_kettle = is_fed and night.pigs[0].expectation(:kettle) > pig.expectation(:kettle)

      // It may stop a hold that a kettle would have rescued, but not one that he's hearing.
      before.held is not none
        and (pig.is_fooled() or not (pig.is_hearing(:kettle) and teaches_kettle))
    }
    :peek => {
      night.open_fridge()
      night.shut_fridge()
      run(edit night, 30)
      before.held is none and night.pigs[0].expectation(:fridge) < pig.expectation(:fridge)
    }
    :await_kettle => {
      while night.stage == :evening and not night.pigs[0].is_hearing(:kettle) { night.advance() }
      advise(night) == :feed
    }
    :let_it_sink_in => {
      run(edit night, toss_ticks)
      pig.is_hearing_anything() and night.leaves_left == before.leaves_left
    }
    :let_baby_rest => before.baby.stirring > 0 and not pig.is_squealing()
    :fooled => {
      while night.stage == :evening { night.advance() }
      wins_raid(night)
    }
    :raid => wins_raid(night)
    :no_lettuce => {
      night.open_fridge()
      night.shut_fridge()
      run(edit night, 60)
      before.leaves_left == 0 and not night.pigs[0].is_fooled()
    }
    :no_kettle => {
      while night.stage == :evening and not night.pigs[0].is_hearing(:kettle) { night.advance() }
      night.stage == :lurking and not wins_raid(night)
    }
    :hopeless => {
      run(edit night, 60)
      not wins_raid(night)
    }
  }

  is_kept or night.stage == :over(:baby_woke)
}

// A player obeys for a while, and then holds the button or leaves it alone, whatever they're told.
fn stray(seed: Int) -> Set<Advice> {
  var rng = random.new(seed), night = Night(Level.kettle.setup()), heard = Set<Advice>()
  var checked: (Advice, Bool)? = none
  while not night.is_over() {
    whim = rng.below(4)
    for _ in 0..[rng.below(120), rng.below(300), rng.below(40), 1][whim] {
      advice = advise(night) else break
      if checked != (advice, night.held is none) {
        if not comes_true(advice, night) { panic("{advice.name} is wrong on tick {night.tick}") }
        checked = (advice, night.held is none)
        _ = heard.add(advice)
      }

      presses = whim >= 2 or (whim == 0 and advice is :feed | :peek | :raid)
      if presses { night.open_fridge() } else { night.shut_fridge() }
      night.advance()
    }
  }

  heard
}

test "whatever the player has done, what the coach says next comes true" (seed: Int) {
  _ = stray(seed)
}

test "straying players get every piece of advice" {
  set_time_limit(120s)
  heard = List.filled_by(100, seed => stray(seed))
  for advice in Advice.all { expect heard.any(given => given.has(advice)) }
}
