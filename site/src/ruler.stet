// Where the controls are in the window. It's behind a port, so that a test that isn't about that
// can run in the simulated browser, which has no layout.
import browser
import ./aims { Control, Use }

pub port Ruler {
  controls() -> List<Control>
}

const any_control = "button, input"

// The name of the control that an event came to.
pub fn control_hit(event: Event) -> Text? {
  name_of(try event.target_element?.closest(any_control))
}

fn name_of(control: Element) -> Text {
  control.get_attribute("aria-label") else control.text_content
}

// A control that isn't ordinary says so in its markup.
fn use_of(control: Element) -> Use {
  name = control.get_attribute("data-use") else return :ordinary
  Use.from_name(name) else panic("data-use is always the name of a Use")
}

pub data WindowRuler {}

pub WindowRuler is Ruler {
  fn controls(self) -> List<Control> {
    document.query_selector_all(any_control).map(control => {
      box = control.get_bounding_client_rect()
      Control {
        name: name_of(control),
        use: use_of(control),
        left: box.left,
        top: box.top,
        right: box.right,
        bottom: box.bottom,
      }
    })
  }
}
