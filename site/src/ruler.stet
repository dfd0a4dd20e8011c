// Where the controls are in the window. It's behind a port, so that a test that isn't about that
// can run in the simulated browser, which has no layout.
import browser

// A button or the slider, and where it was when it was measured.
pub data Control { name: Text, left: F64, top: F64, right: F64, bottom: F64 }

pub port Ruler {
  controls() -> List<Control>
}

const any_control = "button, input"

// The name of the control that an event came to.
pub fn control_hit(event: Event) -> Text? {
  name_of(try event.target_element?.closest(any_control))
}

fn name_of(control: Element) -> Text {
  control.get_attribute("aria-label") else control.text_content
}

pub data WindowRuler {}

pub WindowRuler is Ruler {
  fn controls(self) -> List<Control> {
    document.query_selector_all(any_control).map(control => {
      box = control.get_bounding_client_rect()
      Control {
        name: name_of(control),
        left: box.left,
        top: box.top,
        right: box.right,
        bottom: box.bottom,
      }
    })
  }
}
