// A second, plainer account of an evening, to compare the rules with. It remembers when each sound
// was heard, where the rules count down, and it shares none of their functions.
import ./levels { Level }
import ./night { Night, Setup }
import ./pig { Character }
import ./sound { Sound }

data Mind {
  character: Character,
  beliefs: Map<Text, Int>,
  heard_at: Map<Text, Int> = Map(),
  eaten: Int = 0,
}

table earshot(character: Character) -> Str {
  :biscuit => "fridge kettle cuckoo pipes"
  :mabel   => "fridge kettle steps cuckoo pipes"
  :pickle  => "fridge steps door cuckoo pipes"
  :admiral => "fridge steps door cuckoo"
}

fn Mind.hear(edit self, name: Str, tick: Int) {
  if earshot(@character).contains(name) { @heard_at[name] = tick }
}

fn Mind.pass_tick(edit self, tick: Int, is_fed: Bool) {
  for sound in Sound.all {
    heard_at = @heard_at.get(sound.name) else continue
    has_faded = tick - heard_at == if sound == :fridge { 30 } else { 60 }
    if not is_fed and not has_faded { continue }
    belief = @belief(sound.name)
    @beliefs[sound.name] = if is_fed {
      belief + ((100 - belief) * @character.quickness).ceil_div(100)
    } else {
      others = @beliefs.values().sum() - belief
      max(belief * (100 - @character.quickness) / 100, 100 - others)
    }

    _ = @heard_at.swap_remove(sound.name)
  }

  if is_fed { @eaten += 1 }
}

fn Mind.belief(self, name: Str) -> Int { @beliefs.get(name) else panic("there's no such sound") }

fn Mind.is_squealing(self) -> Bool {
  @heard_at.keys().sum(name => @belief(name)) > @character.threshold
}

type Wait = Int where 0 <= it <= 120
type Hold = Int where 0 <= it <= 40

test "any evening of holds goes as the plain model says" (
  level: Level,
  visits: List<(Wait, Hold)>,
) {
  set_time_limit(120s)
  setup = level.setup()
  var night = Night(Setup { ..setup, sleep_depth: 10_000 })
  var leaves: Int = setup.leaves, tick = 0
  var minds = setup.pigs.map(pig => Mind {
    character: pig.character,
    beliefs: Map.of(Sound.all, sound => ("{sound.name}", Int(pig.expectation(sound)))),
  })

  for visit in visits {
    (wait, hold) = visit
    if tick + hold + wait >= 1440 { return }
    night.open_fridge()
    for edit mind in minds { mind.hear("fridge", tick) }
    for elapsed in 1..=hold + wait {
      if elapsed > hold { night.shut_fridge() }
      night.advance()
      tick += 1
      for edit mind in minds {
        is_fed = elapsed == 16 and hold >= 16 and leaves > 0
        if is_fed { leaves -= 1 }
        mind.pass_tick(tick, is_fed)
        for noise in setup.schedule {
          if tick % 480 == noise.minute * 8 { mind.hear(noise.sound.name, tick) }
        }
      }

      expect_same(night, minds, leaves)
    }

    night.shut_fridge()
  }
}

fn expect_same(night: Night, minds: [Mind], leaves: Int) {
  expect night.leaves_left == leaves
  for i, pig in night.pigs {
    expect pig.is_squealing() == minds[i].is_squealing() and pig.leaves_eaten == minds[i].eaten
    for sound in Sound.all { expect pig.expectation(sound) == minds[i].belief(sound.name) }
  }
}
