// A press works only the control that it was aimed at. Cards and buttons come and go under the
// player's finger, so a press that soon follows another in the same place, or that comes just as a
// card does, is taken to be aimed at the control that was there before. If it misses, it's stray.
import browser
import ./game
import ./panels/controls { hold_label }
import ./ruler { Control, Ruler, control_hit }
import ./rules/time { midnight }

// From lifting to pressing again takes up to 300 in a double tap, and 400 or more for a fresh press
// that's half a second after a tap began.
const double_tap_ms = 380.0

// The evening's button is tapped at any pace, so it takes a longer pause to show that that's over.
const rest_ms = 1000.0

// The second of two taps may land this many pixels outside where the control was.
const wobble = 12.0

// Until the deadline, a press where this control was is meant for it. Each press renews that.
data Aim { control: Control, patience_ms: F64, deadline: F64 }

// `hit` is the name of the control that it came down on.
data Press { hit: Text?, is_stray: Bool, renews_aim: Bool }

var last_aim: Aim? = none

// What was on show just before a card came up by itself.
var displaced: List<Aim> = []

// The latest press, until its click.
var latest: Press? = none

pub fn is_stray(event: PointerEvent) -> Bool {
  aim_of(event) is some(aim) and aim.control.name != hit_by(event)
}

pub fn begin(event: PointerEvent) {
  (aim, hit, is_astray) = (aim_of(event), hit_by(event), is_stray(event))

  // Otherwise fast tapping, from where a button was, would never get through to the fridge.
  is_playing = game.can_hurry and hit == hold_label
  renews_aim = aim is not none and not (is_astray and is_playing)
  @latest = Press { hit, is_stray: is_astray, renews_aim }
  if renews_aim { @last_aim = aim }
  renew_aim(event)
}

// This is for the events that follow a pointerdown.
pub fn was_stray() -> Bool { @latest?.is_stray == true }

pub fn renew_aim(event: PointerEvent) {
  if @latest?.renews_aim != true { return }
  if edit @last_aim is some(aim) { aim.deadline = event.time_stamp + aim.patience_ms }
}

// This has to be called before the card is drawn, since that moves other things too.
pub fn expect_card(time: F64) {
  @displaced = Ruler.controls().map(control => aim_at(control, time + double_tap_ms))
}

fn aim_at(control: Control, deadline: F64) -> Aim {
  is_tapped_freely = control.name == hold_label and game.attempt.night.tick <= midnight
  Aim { control, patience_ms: if is_tapped_freely { rest_ms } else { double_tap_ms }, deadline }
}

// The control that a press is meant for. Given a choice, that's the one that it hit.
fn aim_of(event: PointerEvent) -> Aim? {
  hit = hit_by(event)
  var aims = copy @displaced
  if @last_aim is some(aim) { aims.insert(0, aim) }
  aims.retain(aim => event.time_stamp < aim.deadline and is_near(event, aim.control))
  if not aims.is_empty() {
    return aims.first_where(aim => aim.control.name == hit) else aims[0]
  }

  aim_at(try Ruler.controls().first_where(control => control.name == hit), event.time_stamp)
}

fn hit_by(event: PointerEvent) -> Text? { control_hit(try browser.event_of(event.handle)) }

fn is_near(event: PointerEvent, control: Control) -> Bool {
  // A control that hasn't moved mustn't take presses from its neighbors.
  margin = if is_in_place(control) { 0.0 } else { wobble }
  control.left - margin <= event.client_x <= control.right + margin
    and control.top - margin <= event.client_y <= control.bottom + margin
}

// A button shrinks or sinks a little while it's pressed, which isn't moving.
fn is_in_place(control: Control) -> Bool {
  Ruler.controls().any(
    now => now.name == control.name
      and (now.left - control.left).abs() < wobble / 2.0
      and (now.top - control.top).abs() < wobble / 2.0
  )
}

task drop_strays {
  // A long press may have had no click, and the next may be on a notice, which isn't in the page.
  window.on_pointerdown(_ => @latest = none, capture: true)

  // This is what would move the focus, or let a mouse move the slider.
  window.on_mousedown(event => if is_dropped(event) { event.prevent_default() }, capture: true)
  window.on_click(event => {
    // A key's click has no detail.
    if event.detail > 0 and is_dropped(event) {
      event.prevent_default()
      event.stop_propagation()
    }

    @latest = none
  }, capture: true)
}

// A finger's click goes to whatever is under it as it lifts, which may not be what it pressed.
fn is_dropped(event: Event) -> Bool {
  last = @latest else return false
  last.is_stray or (last.hit is not none and last.hit != control_hit(event))
}
