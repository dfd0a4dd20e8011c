import ./pig { Character, Pig }
import ./playing { hold, run }
import ./schedule { Noise }
import ./time { last_chance, midnight }

const kettle_and_cuckoo: List<Noise> = [
  Noise { minute: 10, sound: :kettle },
  Noise { minute: 30, sound: :cuckoo },
]

fn night_with(pigs: List<Pig>, leaves: Size = 5, sleep_depth: Depth = 10_000) -> Night {
  Night(Setup { pigs, schedule: kettle_and_cuckoo, leaves, sleep_depth })
}

fn eaten(night: Night) -> List<Int> { night.pigs.map(pig => Int(pig.leaves_eaten)) }

// This pig expects 27 of the fridge and 25 of the cuckoo, so it squeals only at the two together.
fn lurking_night() -> Night {
  var pig = Pig(:biscuit, habit: :cuckoo, share: 25)
  for _ in 0..2 {
    pig.hear(:kettle)
    pig.eat()
  }

  pig.hear(:fridge)
  for _ in 0..30 { pig.wait() }
  pig.hear(:fridge)
  for _ in 0..30 { pig.wait() }
  var night = night_with([pig])
  run(edit night, midnight)
  night
}

test "a hold that's a tick too short tosses nothing, and a very long one tosses once" {
  var night = night_with([Pig(:biscuit), Pig(:mabel)])
  hold(edit night, 15)
  expect night.leaves_left == 5
  hold(edit night, 16)
  expect night.leaves_left == 3
  hold(edit night, 200)
  expect night.leaves_left == 1 and eaten(night) == [2, 2]
}

test "the last leaf goes to the nearest pig, and then tossing stops" {
  var night = night_with([Pig(:biscuit), Pig(:mabel)], leaves: 1)
  run(edit night, 80)
  hold(edit night, 16)
  expect night.pigs.map(pig => Int(pig.expectation(:kettle))) == [40, 0]
  expect night.pigs.map(pig => pig.is_squealing()) == [false, true]
  hold(edit night, 16)
  expect night.leaves_left == 0 and eaten(night) == [1, 0]
}

test "the last leaves go to the nearest pigs, in whatever order the setup lists them" {
  var night = night_with([Pig(:admiral), Pig(:mabel), Pig(:pickle), Pig(:biscuit)], leaves: 2)
  hold(edit night, 16)
  expect night.pigs.filter(pig => pig.leaves_eaten > 0).map(pig => pig.character)
    == [:biscuit, :mabel]
}

test "opening a fridge that's already open doesn't restart the hold" {
  var night = night_with([Pig(:biscuit)])
  night.open_fridge()
  run(edit night, 10)
  hold(edit night, 6)
  expect eaten(night) == [1]
}

test "enough squealing in the evening wakes the baby" {
  var night = night_with([Pig(:biscuit), Pig(:mabel)], sleep_depth: 100)
  hold(edit night, 24)
  expect night.stage == :evening
  hold(edit night, 10)
  hold(edit night, 10)
  expect night.stage == :over(:baby_woke)
}

test "a hold that runs into midnight isn't the raid" {
  var night = night_with([Pig(:biscuit)])
  run(edit night, midnight - 5)
  hold(edit night, 40)
  expect night.stage == :lurking and night.leaves_left == 5
}

test "a silent raid wins on its last tick, and tosses nothing" {
  var night = lurking_night()
  night.open_fridge()
  run(edit night, 119)
  expect night.stage == :raiding
  hold(edit night, 1)
  expect night.stage == :over(:snack) and night.leaves_left == 5
}

test "a noise in the middle of the raid can tip a pig over" {
  var night = lurking_night()
  run(edit night, 120)
  hold(edit night, 120)
  expect night.stage == :over(:squealed) and night.baby.is_awake() and night.tick == midnight + 240
}

test "an untaught pig gives the raid away at once" {
  var night = night_with([Pig(:biscuit)])
  run(edit night, midnight)
  night.open_fridge()
  expect night.stage == :over(:squealed)
}

test "there's no second raid" {
  var night = lurking_night()
  hold(edit night, 119)
  hold(edit night, 120)
  expect night.stage == :over(:let_go)
}

test "the raid has to begin before one, but may end after it" {
  var late = lurking_night(), just_in_time = lurking_night()
  run(edit late, 480)
  run(edit just_in_time, 479)
  hold(edit late, 120)
  hold(edit just_in_time, 120)
  expect late.stage == :over(:dozed_off) and late.tick == last_chance
  expect just_in_time.stage == :over(:snack)
}
