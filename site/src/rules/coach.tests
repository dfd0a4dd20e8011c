import ./levels { Level }

// Plays the first night as told, by someone who reads the advice only once in so many ticks.
fn obey(slowness: Int, ignored_ticks: Int) -> Night {
  var night = Night(Level.kettle.setup())
  while not night.is_over() {
    advice = advise(night)
    if night.tick >= ignored_ticks and night.tick % slowness == 0 {
      if advice is some(:feed | :peek | :raid) { night.open_fridge() }
      if advice is not some(:feed | :raid) { night.shut_fridge() }
    }

    night.advance()
  }

  night
}

test "doing as the coach says wins the first night, even slowly and after missing an hour" {
  night = obey(each(1, 7, 15, 25), each(0, 480))
  expect night.stage == :over(:snack)
}

test "the coach says so when the lettuce has been wasted" {
  var night = Night(Level.kettle.setup())
  for _ in 0..6 {
    night.open_fridge()
    for _ in 0..16 { night.advance() }
    night.shut_fridge()
  }

  for _ in 0..60 { night.advance() }
  expect advise(night) == :no_lettuce
  while night.stage == :evening { night.advance() }
  expect advise(night) == :hopeless
}

fn first_night_at(tick: Int) -> Night {
  var night = Night(Level.kettle.setup())
  run(edit night, tick)
  night
}

fn run(edit night: Night, ticks: Int) {
  for _ in 0..ticks { night.advance() }
}

// The kettle boils on tick 96, and fades on tick 156.
test "the coach doesn't urge on a hold that has already tossed, or that began too late" {
  (start, length) = each((60, 40), (150, 1))
  var night = first_night_at(start)
  night.open_fridge()
  run(edit night, length)
  expect night.pigs[0].is_hearing(:kettle) and advise(night) != :feed
}

test "the coach doesn't wait for a kettle once the last one has boiled" {
  expect advise(first_night_at(1295)) == :await_kettle
  expect advise(first_night_at(1360)) != :await_kettle
}

test "the coach doesn't give up at midnight on a tap that's about to fool him" {
  var night = first_night_at(0)
  for (start, length) in [(1060, 16), (1100, 1), (1300, 16), (1380, 1), (1430, 1)] {
    run(edit night, start - night.tick)
    night.open_fridge()
    run(edit night, length)
    night.shut_fridge()
  }

  run(edit night, 10)
  expect night.stage == :lurking and advise(night) != :hopeless
  run(edit night, 20)
  expect advise(night) == :raid
}
