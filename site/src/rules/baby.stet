// The baby stirs at each squeal, and settles again in the quiet.

// How much stirring it takes to wake the baby.
pub type Depth = Int where 1 <= it <= 10_000

const stir_per_squealer = 2

// The baby is restless from half way up its meter, and a star depends on its never getting there.
pub const restless_unrest = 50

pub type Baby {
  pub readonly depth: Depth,
  pub readonly stirring: Size = 0,
  pub readonly worst_stirring: Size = 0,
}
  claim @stirring <= @worst_stirring <= @depth

pub fn Baby.new(depth: Depth) -> Baby {
  claim not result.is_awake()
  claim result.depth == depth and result.worst_stirring == 0

  Baby { depth }
}

pub fn Baby.is_awake(self) -> Bool {
  claim result == (@stirring >= @depth)

  @stirring == @depth
}

// How near the baby is to waking, as a percentage.
pub fn Baby.unrest(self) -> Int {
  claim 0 <= result <= 100 and (result == 100) == @is_awake()
  claim (result < 50) == (2 * @stirring < @depth)

  @stirring * 100 / @depth
}

pub fn Baby.worst_unrest(self) -> Int { @worst_stirring * 100 / @depth }

pub fn Baby.is_restless(self) -> Bool {
  claim result == (2 * @stirring >= @depth)

  @unrest() >= restless_unrest
}

pub fn Baby.has_been_restless(self) -> Bool { @worst_unrest() >= restless_unrest }

// A tick goes by in which this many pigs squeal.
pub fn Baby.listen(edit self, squealers: Size) {
  claim if squealers == 0 { not @is_awake() }
  claim has_listened(old self, self, squealers)

  if squealers == 0 {
    @stirring = max(@stirring - 1, 0)
  } else {
    @stirring = min(@stirring + squealers * stir_per_squealer, @depth)
    @worst_stirring = max(@worst_stirring, @stirring)
  }
}

pub fn Baby.wake(edit self) {
  claim @is_awake() and @depth == old @depth

  @stirring = @depth
  @worst_stirring = @depth
}

// In one tick, each squealing pig adds two to the meter, and quiet takes one off.
pub spec fn has_listened(before: Baby, after: Baby, squealers: Int) -> Bool {
  change = if squealers > 0 { 2 * squealers } else { -1 }
  after.depth == before.depth
    and after.stirring == max(0, min(before.stirring + change, before.depth))
    and after.worst_stirring == max(before.worst_stirring, after.stirring)
}

test "squeals add up, and quiet undoes them more slowly" {
  var baby = Baby(200)
  for _ in 0..10 { baby.listen(3) }
  expect baby.unrest() == 30
  for _ in 0..20 { baby.listen(0) }
  expect baby.unrest() == 20 and baby.worst_unrest() == 30
  for _ in 0..79 { baby.listen(1) }
  expect not baby.is_awake()
  baby.listen(1)
  expect baby.is_awake()
}
