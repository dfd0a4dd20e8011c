// What's in view in a small window, where the controls stay fixed over whatever scrolls.
import test_tabs { BrowserTab, becomes_true, css, open_blank_tab, wait }
import ./helpers { Silence, card_title }
import ./synth { Synth }

with test_tabs, Synth = Silence {}

fn open_at(width: Int, height: Int) -> BrowserTab {
  tab = open_blank_tab()
  tab.resize(width, height)
  tab.visit("/")
  tab
}

// A step would scroll to its target, so this only measures.
fn is_in_view(tab: BrowserTab, target: Str, height: Int) -> Bool {
  box = tab.bounding_box(target)
  box.y >= 0.0
    and box.y + box.height <= F64(height)
    and not box.overlaps(tab.bounding_box(css(".controls")))
}

test "on a short phone, the button that begins the game isn't hidden behind the controls" {
  set_time_limit(120s)
  expect is_in_view(open_at(390, 664), "Begin the evening", 664)
}

test "in any window, every card is in view, and so is the game when it goes" {
  set_time_limit(120s)
  (width, height) = each((320, 568), (360, 640), (390, 664), (390, 844), (740, 360), (1024, 600))
  tab = open_at(width, height)
  tab.set_frame_rate(4)

  // The last night has the longest ending, with a sentence for each of four pigs.
  for title in ["Night 1: The Kettle", "Paused", "Night 6: Full House", "Midnight", "Wheeked!"] {
    match title {
      "Paused" => tab.press("escape")
      "Night 6: Full House" => tab.click("{title}, 0 stars")
      "Midnight" => tab.click("Hurry to midnight")
      "Wheeked!" => tab.press("space")
      else => {}
    }

    expect becomes_true(10s, () => card_title(tab) == title)
    wait(1100ms)
    expect is_in_view(tab, css(".note h2"), height) and is_in_view(tab, css(".note .go"), height)
    tab.press("enter")
    if title == "Wheeked!" { break }
    expect is_in_view(tab, css(".house"), height) and is_in_view(tab, css(".strip"), height)
  }
}
