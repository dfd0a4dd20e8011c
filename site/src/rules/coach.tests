import ./levels { Level }

// Plays the first night as told, by someone who reads the advice only once in so many ticks.
fn obey(slowness: Int, ignored_ticks: Int) -> Night {
  var night = Night(Level.kettle.setup())
  while not night.is_over() {
    advice = advise(night)
    if night.tick >= ignored_ticks and night.tick % slowness == 0 {
      if advice is some(:feed | :peek | :raid) { night.open_fridge() }
      if advice is not some(:feed | :raid) { night.shut_fridge() }
    }

    night.advance()
  }

  night
}

test "doing as the coach says wins the first night, even slowly and after missing an hour" {
  night = obey(each(1, 7, 15, 25), each(0, 480))
  expect night.stage == :over(:snack)
}

test "the coach says so when the lettuce has been wasted" {
  var night = Night(Level.kettle.setup())
  for _ in 0..6 {
    night.open_fridge()
    for _ in 0..16 { night.advance() }
    night.shut_fridge()
  }

  for _ in 0..60 { night.advance() }
  expect advise(night) == :no_lettuce
  while night.stage == :evening { night.advance() }
  expect advise(night) == :hopeless
}
