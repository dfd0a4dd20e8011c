// Advice for the first night, which has one pig and one noise to blame.
import ./night { Night, toss_ticks }

pub table Advice | text: Str {
  await_kettle   | "Wait for the kettle. The timeline shows when it’s coming."
  feed           | "That’s the kettle! Hold the button until the lettuce flies."
  peek           | "Now tap the button, and give him nothing."
  let_it_sink_in | "No lettuce is coming. Let that sink in…"
  let_baby_rest  | "Shh. Give the baby a moment to settle."
  no_lettuce     | "The lettuce has run out, and he isn’t convinced. Pause to start over."
  fooled         | "The fridge is under his line, so he’s fooled! Press » to hurry on to midnight."
  raid           | "Hold the button, and keep holding."
  hopeless       | "He still expects too much of the fridge. This will be loud."
}

// A tap at this much unrest would take the baby's meter near to half.
const too_restless = 25

pub fn advise(night: Night) -> Advice? {
  pig = try night.pigs.first()
  if night.is_over() { return none }
  if night.stage != :evening {
    return if pig.is_fooled() { :raid } else { :hopeless }
  }

  if pig.is_fooled() { return :fooled }

  has_time_to_toss = pig.echo(:kettle) > toss_ticks or night.held is not none
  if pig.is_hearing(:kettle) and has_time_to_toss and night.leaves_left > 0 { return :feed }
  if pig.is_hearing_anything() { return :let_it_sink_in }
  if pig.spare_hope() > 0 {
    return if night.baby.unrest() < too_restless { :peek } else { :let_baby_rest }
  }

  if night.leaves_left > 0 { :await_kettle } else { :no_lettuce }
}
