// Each sound has one icon here, and one color in style.css, wherever it's shown.
import icons { Icon }
import ./rules/sound { Sound }

pub view SoundIcon(sound: Sound, ...svg) {<Icon name={drawing(sound)} .../>}

fn drawing(sound: Sound) -> icons.Drawing {
  match sound {
    :fridge => icons.refrigerator
    :kettle => icons.coffee
    :steps => icons.footprints
    :door => icons.door_open
    :cuckoo => icons.bird
    :pipes => icons.droplets
  }
}
