// The baby stirs at each squeal, and settles again in the quiet.

// How much stirring it takes to wake the baby.
pub type Depth = Int where 1 <= it <= 10_000

const stir_per_squealer = 2

pub type Baby { depth: Depth, stirring: Size = 0, worst_stirring: Size = 0 }
  claim @stirring <= @worst_stirring <= @depth

pub fn Baby.new(depth: Depth) -> Baby {
  claim not result.is_awake()

  Baby { depth }
}

pub fn Baby.is_awake(self) -> Bool { @stirring == @depth }

// How near the baby is to waking, as a percentage.
pub fn Baby.unrest(self) -> Int {
  claim 0 <= result <= 100 and (result == 100) == @is_awake()

  @stirring * 100 / @depth
}

pub fn Baby.worst_unrest(self) -> Int { @worst_stirring * 100 / @depth }

// A tick goes by in which this many pigs squeal.
pub fn Baby.listen(edit self, squealers: Size) {
  claim if squealers == 0 { not @is_awake() }

  if squealers == 0 {
    @stirring = max(@stirring - 1, 0)
  } else {
    @stirring = min(@stirring + squealers * stir_per_squealer, @depth)
    @worst_stirring = max(@worst_stirring, @stirring)
  }
}

pub fn Baby.wake(edit self) {
  claim @is_awake()

  @stirring = @depth
  @worst_stirring = @depth
}

test "squeals add up, and quiet undoes them more slowly" {
  var baby = Baby(200)
  for _ in 0..10 { baby.listen(3) }
  expect baby.unrest() == 30
  for _ in 0..20 { baby.listen(0) }
  expect baby.unrest() == 20 and baby.worst_unrest() == 30
  for _ in 0..79 { baby.listen(1) }
  expect not baby.is_awake()
  baby.listen(1)
  expect baby.is_awake()
}
