// A second, plainer account of a night, to compare the rules with. It remembers when things
// happened, where the rules count, and it shares none of their functions.
import random
import ./baby { Depth }
import ./levels { Level, Star, stars }
import ./night { Ending, Night, Setup, Stage }
import ./pig { Character, Percent, Pig }
import ./playing { solution }
import ./schedule { Noise }
import ./sound { Sound }

data Mind {
  character: Character,
  beliefs: Map<Text, Int>,
  heard_at: Map<Text, Int> = Map(),
  eaten: Int = 0,
}

table earshot(character: Character) -> Str {
  :biscuit => "fridge kettle cuckoo pipes"
  :mabel   => "fridge kettle steps cuckoo pipes"
  :pickle  => "fridge steps door cuckoo pipes"
  :admiral => "fridge steps door cuckoo"
}

fn Mind.hear(edit self, name: Str, tick: Int) {
  if earshot(@character).contains(name) { @heard_at[name] = tick }
}

fn Mind.pass_tick(edit self, tick: Int, is_fed: Bool) {
  for sound in Sound.all {
    heard_at = @heard_at.get(sound.name) else continue
    has_faded = tick - heard_at == if sound == :fridge { 30 } else { 60 }
    if not is_fed and not has_faded { continue }
    belief = @belief(sound.name)
    @beliefs[sound.name] = if is_fed {
      belief + ((100 - belief) * @character.quickness).ceil_div(100)
    } else {
      others = @beliefs.values().sum() - belief
      max(belief * (100 - @character.quickness) / 100, 100 - others)
    }

    _ = @heard_at.swap_remove(sound.name)
  }

  if is_fed { @eaten += 1 }
}

fn Mind.belief(self, name: Str) -> Int { @beliefs.get(name) else panic("there's no such sound") }

fn Mind.is_squealing(self) -> Bool {
  @heard_at.keys().sum(name => @belief(name)) > @character.threshold
}

data House {
  setup: Setup,
  // The nearest to the fridge is first.
  minds: List<Mind>,
  tick: Int = 0,
  opened_at: Int? = none,
  meter: Int = 0,
  has_reached_half: Bool = false,
  ending: Ending? = none,
}

fn House.new(setup: Setup) -> House {
  var minds = List<Mind>()
  for character in [Character.biscuit, :mabel, :pickle, :admiral] {
    for pig in setup.pigs.filter(pig => pig.character == character) {
      beliefs = Map.of(Sound.all, sound => ("{sound.name}", Int(pig.expectation(sound))))
      minds.push(Mind { character, beliefs })
    }
  }

  House { setup, minds }
}

fn House.leaves(self) -> Int { @setup.leaves - @minds.sum(mind => mind.eaten) }

fn House.squealers(self) -> Int { @minds.count(mind => mind.is_squealing()) }

fn House.is_raid(self) -> Bool { (@opened_at else 0) >= 1440 }

fn House.press(edit self) {
  if @ending is not none or @opened_at is not none { return }
  @opened_at = @tick
  for edit mind in @minds { mind.hear("fridge", @tick) }
  if @is_raid() { @judge_raid() }
}

fn House.release(edit self) {
  if @ending is not none { return }
  if @is_raid() { @ending = :let_go }
  @opened_at = none
}

fn House.pass_tick(edit self) {
  if @ending is not none { return }
  @tick += 1
  for i in 0..@minds.size {
    is_fed = not @is_raid() and @opened_at == @tick - 16 and @leaves() > 0
    @minds[i].pass_tick(@tick, is_fed)
    for name in @noises() { @minds[i].hear(name, @tick) }
  }

  @meter =
    (@meter + if @squealers() > 0 { 2 * @squealers() } else { -1 }).clamp(0, @setup.sleep_depth)
  if @meter * 2 >= @setup.sleep_depth { @has_reached_half = true }
  if @is_raid() {
    @judge_raid()
  } else if @meter == @setup.sleep_depth {
    @ending = :baby_woke
  } else if @tick == 1440 {
    @opened_at = none
  } else if @tick == 1920 {
    @ending = :dozed_off
  }
}

fn House.noises(self) -> List<Text> {
  var names = List<Text>()
  if @is_raid() { names.push("fridge") }
  for noise in @setup.schedule {
    is_up = @tick < 1440 or "cuckoo pipes".contains(noise.sound.name)
    if is_up and @tick % 480 == noise.minute * 8 { names.push(noise.sound.name) }
  }

  names
}

fn House.judge_raid(edit self) {
  if @squealers() > 0 {
    @meter = @setup.sleep_depth
    @ending = :squealed
  } else if @opened_at == @tick - 120 {
    @ending = :snack
  }
}

fn House.stage(self) -> Stage {
  if @ending is some(ending) { return :over(ending) }
  if @is_raid() { :raiding } else if @tick < 1440 { :evening } else { :lurking }
}

fn House.stars(self) -> List<Star> {
  Star.all.filter(
    star => @ending == :snack and match star {
      :snack => true
      :sound_asleep => not @has_reached_half
      :spare_leaf => @leaves() > 0
    }
  )
}

// The button is left alone for `wait` ticks, and then held for `hold`.
data Press { wait: Int, hold: Int }

// Plays a night to its ending in both accounts, and compares them after every step.
fn play_both(setup: Setup, presses: [Press]) -> Night {
  var night = Night(setup), house = House(setup)
  for press in presses {
    run_both(edit night, edit house, press.wait)
    night.open_fridge()
    house.press()
    expect_same(night, house)
    run_both(edit night, edit house, press.hold)
    night.shut_fridge()
    house.release()
    expect_same(night, house)
  }

  while house.ending is none { run_both(edit night, edit house, 1) }
  night
}

fn run_both(edit night: Night, edit house: House, ticks: Int) {
  for _ in 0..ticks {
    night.advance()
    house.pass_tick()
    expect_same(night, house)
    if house.ending is not none { return }
  }
}

fn expect_same(night: Night, house: House) {
  expect night.tick == house.tick and night.stage == house.stage()
  expect night.held.map(ticks => night.tick - ticks) == house.opened_at
  expect night.leaves_left == house.leaves() and stars(night) == house.stars()
  expect night.baby.stirring == house.meter
  expect night.baby.unrest() == house.meter * 100 / house.setup.sleep_depth
  expect night.pigs.size == house.minds.size
  for i, pig in night.pigs {
    mind = house.minds[i]
    expect pig.character == mind.character and pig.leaves_eaten == mind.eaten
    expect pig.is_squealing() == mind.is_squealing()
    for sound in Sound.all { expect pig.expectation(sound) == mind.belief(sound.name) }
  }
}

type Wait = Int where 0 <= it <= 120
type Hold = Int where 0 <= it <= 40
type Leaves = Int where 0 <= it <= 20
type Litter = List<(Character, Sound, Percent)> where it.size <= 5

// From a little too early to a little too late, and from a tap to more than enough.
type RaidStart = Int where 1420 <= it <= 1925
type RaidHold = Int where 0 <= it <= 240

fn presses_of(visits: [(Wait, Hold)]) -> List<Press> {
  visits.map(((wait, hold)) => Press { wait, hold })
}

// Adds a press that begins on this tick, or as soon after it as the button is free.
fn press_at(edit presses: List<Press>, tick: Int, hold: Int) {
  elapsed = presses.sum(press => press.wait + press.hold)
  presses.push(Press { wait: max(tick - elapsed, 0), hold })
}

// The baby sleeps deeply here, so that a long evening isn't cut short.
test "any evening of holds goes as the plain model says" (
  level: Level,
  visits: List<(Wait, Hold)>,
) {
  set_time_limit(120s)
  _ = play_both(Setup { ..level.setup(), sleep_depth: 10_000 }, presses_of(visits))
}

test "a whole night in any house goes as the plain model says" (
  litter: Litter,
  schedule: List<Noise>,
  leaves: Leaves,
  sleep_depth: Depth,
  visits: List<(Wait, Hold)>,
  raid_start: RaidStart,
  raid_hold: RaidHold,
) {
  set_time_limit(120s)
  pigs = litter.map(((character, habit, share)) => Pig(character, habit: habit, share: share))
  var presses = presses_of(visits)
  press_at(edit presses, raid_start, raid_hold)
  _ = play_both(Setup { pigs, schedule, leaves, sleep_depth }, presses)
}

// Random play hardly ever fools a pig, so this starts from a night's solution, and plays it
// clumsily, with fewer leaves and a lighter or a deeper sleeper.
fn fumble(level: Level, seed: Int) -> Night {
  var rng = random.new(seed), setup = level.setup(), presses = List<Press>()
  setup.leaves -= rng.below(3)
  setup.sleep_depth = setup.sleep_depth * (25 + rng.below(125)) / 100
  for move in solution(level) {
    // A hold is from a tick short of the least that would work, so that each edge is tried.
    least = match move {
      :feed(_) => 16
      :peek(_) => 1
      :raid(_) => 120
    }

    lateness = if move is :raid(_) { rng.below(540) - 20 } else { rng.below(16) }
    press_at(edit presses, move.start() + lateness, least - 1 + rng.below(8))
  }

  play_both(setup, presses)
}

test "a fumbled solution goes as the plain model says" (level: Level, seed: Int) {
  set_time_limit(120s)
  _ = fumble(level, seed)
}

test "fumbled solutions reach every ending and every set of stars" {
  set_time_limit(120s)
  nights = List.filled_by(60, seed => fumble(Level.all[seed % Level.all.size], seed))
  for ending in Ending.all { expect nights.any(night => night.stage == :over(ending)) }
  earned = nights.map(night => stars(night))
  expect earned.has([:snack]) and earned.has([:snack, :sound_asleep, :spare_leaf])
  expect earned.has([:snack, :sound_asleep]) and earned.has([:snack, :spare_leaf])
}

test "on the stroke of midnight, a hold still tosses and the baby can still wake" {
  setup = Setup { pigs: [Pig(:biscuit)], schedule: [], leaves: 1, sleep_depth: 32 }
  last_hold = [Press { wait: 1424, hold: 16 }]
  expect play_both(setup, last_hold).leaves_left == 0
  unfed = play_both(Setup { ..setup, leaves: 0 }, last_hold)
  expect unfed.stage == :over(:baby_woke) and unfed.tick == 1440
}
