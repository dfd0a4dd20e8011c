// The keys and pointers that are holding the button. The fridge stays open until all have let go.

pub type Grip = key(Text) | pointer(Int)

var holding: List<Grip> = []

pub live count = @holding.size

pub fn has(grip: Grip) -> Bool { @holding.has(grip) }

pub fn add(grip: Grip) { @holding.push(grip) }

pub fn remove(grip: Grip) { @holding.retain(other => other != grip) }

// A key or a pointer that's still down has to be pressed afresh to hold the button again.
pub fn forget() { @holding = [] }
