// A press works only the control that it was aimed at. This file tells aims.stet what the pointer
// does, and drops the clicks of stray presses.
import browser
import ./aims { Aims, Press }
import ./ruler { Ruler, control_hit }

var recent = Aims()

// The page calls this for every pointerdown. A control that acts on a pointerdown hears it before
// the page does, so it calls this as well, and judging a press again changes nothing.
pub fn begin(event: PointerEvent) {
  press = Press { x: event.client_x, y: event.client_y, time: event.time_stamp, hit: hit_by(event) }
  @recent.judge(press, Ruler.controls())
}

pub fn lift(event: PointerEvent) { @recent.prolong(event.time_stamp) }

// Whether the press that last began is stray. A control that doesn't wait for a click has to ask.
pub fn is_stray() -> Bool { @recent.is_stray() }

// This has to be called before the card is drawn, since that moves other things too.
pub fn expect_card(time: F64) { @recent.cover(Ruler.controls(), time) }

fn hit_by(event: PointerEvent) -> Text? { control_hit(try browser.event_of(event.handle)) }

task drop_stray_clicks {
  // A long press may have had no click, and the next may be on a notice, which isn't in the page.
  window.on_pointerdown(_ => @recent.forget_press(), capture: true)

  // This is what would move the focus, or let a mouse move the slider.
  window.on_mousedown(
    event => if not @recent.allows_click(control_hit(event)) { event.prevent_default() },
    capture: true,
  )
  window.on_click(event => {
    // A key's click has no detail.
    if event.detail > 0 and not @recent.allows_click(control_hit(event)) {
      event.prevent_default()
      event.stop_propagation()
    }

    @recent.forget_press()
  }, capture: true)
}
