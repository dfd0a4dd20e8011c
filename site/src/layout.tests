// What's in view in a small window, where the controls stay fixed over whatever scrolls.
import test_tabs { BrowserTab, css, open_blank_tab }
import ./helpers { Silence }
import ./synth { Synth }

with test_tabs, Synth = Silence {}

fn open_at(width: Int, height: Int) -> BrowserTab {
  tab = open_blank_tab()
  tab.resize(width, height)
  tab.visit("/")
  tab
}

// A step would scroll to its target, so this only measures.
fn is_in_view(tab: BrowserTab, target: Str, height: Int) -> Bool {
  box = tab.bounding_box(target)
  box.y >= 0.0
    and box.y + box.height <= F64(height)
    and not box.overlaps(tab.bounding_box(css(".controls")))
}

test "on a short phone, the button that begins the game isn't hidden behind the controls" {
  set_time_limit(120s)
  expect is_in_view(open_at(390, 664), "Begin the evening", 664)
}
