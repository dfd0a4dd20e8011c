// What's in view in a small window, where the controls stay fixed over whatever scrolls.
import test_tabs { BoundingBox, BrowserTab, becomes_true, css, wait }
import ./helpers {
  Silence, card_title, hurry_downstairs, hurry_to_midnight, night_button, open_window, play_moves,
}
import ./rules/playing { lessons }
import ./synth { Synth }

with test_tabs, Synth = Silence {}

// A step would scroll to its target, so this only measures.
fn is_in_view(tab: BrowserTab, target: Str, height: Int) -> Bool {
  box = tab.bounding_box(target)
  box.y >= 0.0
    and box.y + box.height <= F64(height)
    and not box.overlaps(tab.bounding_box(css(".controls")))
}

fn is_inside(inner: BoundingBox, outer: BoundingBox) -> Bool {
  inner.width > 0.0
    and outer.x <= inner.x
    and inner.x + inner.width <= outer.x + outer.width
    and outer.y <= inner.y
    and inner.y + inner.height <= outer.y + outer.height
}

fn window_box(width: Int, height: Int) -> BoundingBox {
  BoundingBox { x: 0.0, y: 0.0, width: F64(width), height: F64(height) }
}

fn expect_in_window(tab: BrowserTab, selector: Str, width: Int, height: Int) {
  boxes = tab.bounding_boxes(css(selector))
  expect not boxes.is_empty()
  expect boxes.filter(box => not is_inside(box, window_box(width, height))) == []
}

fn expect_clear_of(tab: BrowserTab, selector: Str, cover: Str) {
  covering = tab.bounding_box(css(cover))
  expect tab.bounding_boxes(css(selector)).filter(box => box.overlaps(covering)) == []
}

const windows = [
  (320, 568), (360, 640), (390, 664), (390, 700), (390, 844), (640, 360), (667, 375), (740, 360),
  (800, 380), (1024, 600), (1280, 720),
]

test "during play, the controls, every pig's figures and the sounds' names are in view" {
  set_time_limit(120s)
  tab = open_window((1280, 720))
  tab.set_frame_rate(4)
  (number, moons) = each((1, 0), (5, 4), (6, 2))
  tab.click(night_button(number))
  tab.click("Begin the evening")
  for (width, height) in windows {
    tab.resize(width, height)
    expect_in_window(tab, "#hold, .gauge, .house, .strip, .key li, .mind", width, height)
    expect_clear_of(tab, ".mind, .key li", ".controls")
    expect not tab.overflows_horizontally(css("html"))
    expect tab.count(css(".marker .moon")) == moons
    if moons == 0 { continue }
    markers = tab.bounding_boxes(css(".marker:has(.moon)"))
    for i, moon in tab.bounding_boxes(css(".marker .moon")) { expect is_inside(moon, markers[i]) }
  }
}

test "the Midnight card leaves the timeline in view" {
  set_time_limit(120s)
  tab = open_window((390, 664))
  tab.set_frame_rate(4)
  tab.click(night_button(each(1, 6)))
  tab.click("Begin the evening")
  hurry_to_midnight(tab)
  expect card_title(tab) == "Midnight"
  for (width, height) in windows {
    tab.resize(width, height)
    expect_in_window(tab, ".strip, .note", width, height)
    expect_clear_of(tab, ".strip, .clock, .controls", ".note")
  }
}

test "on a short phone, the button that begins the game isn't hidden behind the controls" {
  set_time_limit(120s)
  expect is_in_view(open_window((390, 664)), "Begin the evening", 664)
}

test "in any window, every card is in view, and so is the game when it goes" {
  set_time_limit(120s)
  (width, height) = each((320, 568), (360, 640), (390, 664), (390, 844), (740, 360), (1024, 600))
  tab = open_window((width, height))
  tab.set_frame_rate(4)

  // The last night has the longest ending, with a sentence for each of four pigs.
  for title in ["Night 1: The Kettle", "Paused", "Night 6: Full House", "Midnight", "Wheeked!"] {
    match title {
      "Paused" => tab.press("escape")
      "Night 6: Full House" => tab.click("{title}, 0 stars")
      "Midnight" => tab.click("Hurry to midnight")
      "Wheeked!" => tab.press("space")
      else => {}
    }

    expect becomes_true(10s, () => card_title(tab) == title)
    wait(1100ms)  // The Midnight card takes Enter only after a second.
    expect is_in_view(tab, css(".note h2"), height) and is_in_view(tab, css(".note .go"), height)
    expect_in_window(tab, ".note button", width, height)
    expect_clear_of(tab, ".note button", ".controls")
    tab.press("enter")
    if title == "Wheeked!" { break }
    expect is_in_view(tab, css(".house"), height) and is_in_view(tab, css(".strip"), height)
  }
}

test "looking back, the strip, a visit, the choices and every pig's figures are in view" {
  set_time_limit(120s)
  tab = open_window((390, 664))
  tab.set_frame_rate(10)
  tab.click("Night 6: Full House, 0 stars")
  tab.click("Begin the evening")
  play_moves(tab, lessons(:full_house))
  hurry_downstairs(tab)
  tab.press("escape")
  tab.click("Look back")
  tab.type("Minute", "0")
  for (width, height) in windows {
    tab.resize(width, height)
    expect_in_window(
      tab,
      ".house, .night-strip, #visit-0, .choices button, .gauge, .mind",
      width,
      height,
    )
    expect_clear_of(tab, ".night-strip, #visit-0, .mind", ".controls")
    expect_clear_of(tab, ".choices button", ".baby")
    if height >= 600 { expect_in_window(tab, ".key li", width, height) }
    expect not tab.overflows_horizontally(css("html"))
  }
}
