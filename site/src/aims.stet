// Which control a press was aimed at. Cards and buttons come and go under the player's finger, so a
// press that soon follows another in the same place, or that comes just as a card does, is taken to
// be aimed at the control that was there before. If it hits anything else, it's stray.
//
// Times are in milliseconds, on the clock that the browser gives its events and frames.

// From lifting to pressing again takes up to 300 in a double tap, and 400 or more for a fresh press
// that's half a second after a tap began.
const double_tap_ms = 380

// The fridge is tapped at any pace, so it takes a longer rest to show that the tapping is over.
pub const rest_ms = 1000

// The second of two taps may land this many pixels outside where the control was.
const wobble = 12.0

// How a control is used. An aim at it lasts for `patience_ms` after each press. The big button is
// tapped in play while the evening runs, and tapped freely at any other time up to midnight.
pub table Use    | patience_ms: Int {
  ordinary       | double_tap_ms
  tapped_freely  | rest_ms
  tapped_in_play | rest_ms
}

// A button or the slider, and where it was when it was measured.
pub data Control { name: Text, use: Use, left: F64, top: F64, right: F64, bottom: F64 }

// Where and when a pointer came down, and the name of the control that it hit.
pub data Press { x: F64, y: F64, time: F64, hit: Text? }

// Until the deadline, a press where this control was is aimed at it.
data Aim { control: Control, deadline: F64 }

// What was made of a press. It prolongs the aim at one control, as it comes down and as it lifts.
data Verdict { hit: Text?, is_stray: Bool, prolongs: Control? }

pub type Aims {
  // The control that's being tapped.
  tapped: Aim? = none,
  // The controls that were on show just before a card came up by itself.
  covered: List<Aim> = [],
  // This is about the latest press, and lasts until its click.
  verdict: Verdict? = none,
}

pub fn Aims.new() -> Aims { Aims {} }

// `on_show` is the controls as they are now.
pub fn Aims.judge(edit self, press: Press, on_show: [Control]) {
  hit = on_show.first_where(control => control.name == press.hit)
  earlier = @earlier_target(press, on_show)
  target = if earlier is none { hit } else { earlier }
  is_stray = target is some(control) and control.name != press.hit

  // If each stray tap made the next one stray, fast tapping from where a button was would never get
  // through to the fridge, and the evening would run on meanwhile.
  prolongs = if is_stray and hit?.use == :tapped_in_play { none } else { target }
  @verdict = Verdict { hit: press.hit, is_stray, prolongs }
  @prolong(press.time)
}

pub fn Aims.prolong(edit self, time: F64) {
  control = @verdict?.prolongs else return
  @tapped = Aim { control, deadline: time + F64(control.use.patience_ms) }
}

pub fn Aims.cover(edit self, on_show: [Control], time: F64) {
  @covered = on_show.map(control => Aim { control, deadline: time + F64(double_tap_ms) })
}

pub fn Aims.forget_press(edit self) { @verdict = none }

pub fn Aims.is_stray(self) -> Bool { @verdict?.is_stray == true }

// A finger's click goes to whatever is under it as it lifts, which may not be what it pressed.
pub fn Aims.allows_click(self, clicked: Text?) -> Bool {
  verdict = @verdict else return true
  not verdict.is_stray and (verdict.hit is none or verdict.hit == clicked)
}

// The control that was lately where this press is. Given a choice, that's the one that it hit.
fn Aims.earlier_target(self, press: Press, on_show: [Control]) -> Control? {
  var aims = copy @covered
  if @tapped is some(aim) { aims.insert(0, aim) }
  aims.retain(aim => press.time < aim.deadline and is_near(press, aim.control, on_show))
  first = try aims.first()
  (aims.first_where(aim => aim.control.name == press.hit) else first).control
}

fn is_near(press: Press, control: Control, on_show: [Control]) -> Bool {
  // A control that hasn't moved mustn't take presses from its neighbors.
  margin = if is_in_place(control, on_show) { 0.0 } else { wobble }
  control.left - margin <= press.x <= control.right + margin
    and control.top - margin <= press.y <= control.bottom + margin
}

// A button shrinks or sinks a little while it's pressed, which isn't moving.
fn is_in_place(control: Control, on_show: [Control]) -> Bool {
  on_show.any(
    now => now.name == control.name
      and (now.left - control.left).abs() < wobble / 2.0
      and (now.top - control.top).abs() < wobble / 2.0
  )
}
