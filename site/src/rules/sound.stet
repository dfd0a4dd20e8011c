// The sounds of the house. Places and distances are in the units of the drawing, so a ripple on the
// screen stops exactly where its sound does.

pub data Place { x: Int, y: Int }

// `linger` is how many ticks a sound stays in the ears of a pig that heard it.
pub table Sound | label: Str | x: Int | y: Int | reach: Int | linger: Int {
  fridge        | "Fridge"   | 262    | 410    | 600        | 30
  kettle        | "Kettle"   | 85     | 405    | 525        | 60
  steps         | "Steps"    | 850    | 235    | 430        | 60
  door          | "Door"     | 1020   | 430    | 420        | 60
  cuckoo        | "Cuckoo"   | 605    | 320    | 330        | 60
  pipes         | "Pipes"    | 190    | 190    | 600        | 60
}

claim every sound: Sound { sound.linger > 0 }

pub const sound_count = Sound.all.size

pub fn Sound.squared_distance(self, place: Place) -> Int {
  (across, down) = (place.x - @x, place.y - @y)
  across * across + down * down
}

pub fn Sound.reaches(self, place: Place) -> Bool { @squared_distance(place) <= @reach * @reach }

// The people go to bed, but the house itself never does.
pub fn Sound.goes_on_at_midnight(self) -> Bool { self is :cuckoo | :pipes }
