import ./sound { Sound }

fn wait_out(edit pig: Pig) {
  for _ in 0..60 { pig.wait() }
}

fn feed_after(edit pig: Pig, sound: Sound) {
  pig.hear(sound)
  pig.hear(:fridge)
  pig.eat()
}

fn disappoint(edit pig: Pig, sound: Sound) {
  pig.hear(sound)
  wait_out(edit pig)
}

fn beliefs(pig: Pig) -> List<Int> { Sound.all.map(sound => Int(pig.expectation(sound))) }

fn audible(character: Character) -> Text {
  Sound.all.filter(sound => character.can_hear(sound)).map(sound => sound.name).join(" ")
}

test "each pig hears only the sounds that reach its end of the run" {
  expect audible(:biscuit) == "fridge kettle cuckoo pipes"
  expect audible(:mabel) == "fridge kettle steps cuckoo pipes"
  expect audible(:pickle) == "fridge steps door cuckoo pipes"
  expect audible(:admiral) == "fridge steps door cuckoo"
}

test "feeding after the kettle, with empty visits between, moves the belief to the kettle" {
  var pig = Pig(:biscuit)
  feed_after(edit pig, :kettle)
  expect beliefs(pig) == [100, 40, 0, 0, 0, 0]
  disappoint(edit pig, :fridge)
  expect beliefs(pig) == [60, 40, 0, 0, 0, 0]
  feed_after(edit pig, :kettle)
  expect beliefs(pig) == [76, 64, 0, 0, 0, 0]
  disappoint(edit pig, :fridge)
  expect beliefs(pig) == [45, 64, 0, 0, 0, 0]
  disappoint(edit pig, :fridge)
  expect beliefs(pig) == [36, 64, 0, 0, 0, 0]
}

test "empty visits alone teach nothing, since the pig has no better theory" {
  var pig = Pig(:pickle)
  for _ in 0..5 { disappoint(edit pig, :fridge) }
  expect beliefs(pig) == [100, 0, 0, 0, 0, 0]
}

test "a new belief fades if its own sound lets the pig down first" {
  var pig = Pig(:biscuit)
  feed_after(edit pig, :kettle)
  disappoint(edit pig, :kettle)
  expect beliefs(pig) == [100, 24, 0, 0, 0, 0]
}

test "a sound that's out of earshot gets no credit" {
  var pig = Pig(:admiral)
  feed_after(edit pig, :kettle)
  expect beliefs(pig) == [100, 0, 0, 0, 0, 0]
}

test "a sound gets credit up to its last tick, and none after" {
  ticks = each(59, 60)
  var pig = Pig(:biscuit)
  pig.hear(:kettle)
  for _ in 0..ticks { pig.wait() }
  pig.eat()
  expect pig.expectation(:kettle) == if ticks == 59 { 40 } else { 0 }
}

test "a pig is quiet at its threshold, and squeals just past it" {
  var level = Pig(:biscuit, habit: :cuckoo, share: 40)
  var over = Pig(:biscuit, habit: :cuckoo, share: 41)
  level.hear(:cuckoo)
  over.hear(:cuckoo)
  expect not level.is_squealing() and over.is_squealing()
}

test "two sounds that are each too weak add up to a squeal, which a leaf stops" {
  var pig = Pig(:biscuit, habit: :cuckoo, share: 30)
  feed_after(edit pig, :kettle)
  pig.hear(:kettle)
  expect pig.excitement() == 40 and not pig.is_squealing()
  pig.hear(:cuckoo)
  expect pig.excitement() == 70 and pig.is_squealing()
  pig.eat()
  expect pig.excitement() == 0 and not pig.is_squealing()
}

test "when the fridge and a noise fade together, the fridge's loss comes first" {
  var pig = Pig(:biscuit)
  feed_after(edit pig, :kettle)
  pig.hear(:kettle)
  for _ in 0..30 { pig.wait() }
  disappoint(edit pig, :fridge)
  expect beliefs(pig) == [60, 40, 0, 0, 0, 0]
}
