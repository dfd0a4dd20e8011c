// Advice for the first night, which has one pig and one noise to blame.
import ./night { Night, toss_ticks }
import ./pig { Pig }
import ./time { midnight, ticks_per_hour }

pub table Advice | text: Str {
  await_kettle   | "Wait for the kettle. The timeline shows when it’s coming."
  feed           | "That’s the kettle! Hold the button until the lettuce flies."
  let_go         | "Now let go."
  peek           | "Now tap the button, and give him nothing."
  let_it_sink_in | "No lettuce is coming. Let that sink in…"
  let_baby_rest  | "Shh. Give the baby a moment to settle."
  no_lettuce     | "The lettuce has run out, and he isn’t convinced. Pause to start over."
  no_kettle      | "The kettle has boiled for the last time, and he isn’t convinced. Pause to start over."
  fooled         | "The fridge is under his line, so he’s fooled! Press » to hurry on to midnight."
  raid           | "Hold the button, and keep holding."
  hopeless       | "He still expects too much of the fridge. This will be loud."
}

// A tap at this much unrest would take the baby's meter near to half.
const too_restless = 25

pub fn advise(night: Night) -> Advice? {
  pig = try night.pigs.first()
  if night.is_over() { return none }
  if night.stage != :evening {
    if pig.is_fooled() { return :raid }
    return if pig.is_hearing_anything() { :let_it_sink_in } else { :hopeless }
  }

  if not pig.is_fooled() and can_teach_kettle(night, pig) { return :feed }
  if night.held is not none { return :let_go }
  if pig.is_fooled() { return :fooled }
  if pig.is_hearing_anything() { return :let_it_sink_in }
  if pig.spare_hope() > 0 {
    return if night.baby.unrest() < too_restless { :peek } else { :let_baby_rest }
  }

  if night.leaves_left == 0 { return :no_lettuce }
  if will_kettle_boil_again(night) { :await_kettle } else { :no_kettle }
}

// Whether holding the button from now would toss a leaf while the kettle is still in his ears.
fn can_teach_kettle(night: Night, pig: Pig) -> Bool {
  ticks_to_toss = toss_ticks - (night.held else 0)
  night.leaves_left > 0 and 0 < ticks_to_toss <= pig.echo(:kettle)
}

fn will_kettle_boil_again(night: Night) -> Bool {
  last_hour = midnight - ticks_per_hour
  night.schedule.any(
    noise => noise.sound == :kettle and last_hour + noise.tick_in_hour() > night.tick
  )
}
