// A press works only the button that it was aimed at, whatever comes up under it.
import test_tabs { BoundingBox, BrowserTab, css, open_blank_tab, wait }
import ./helpers { Silence, card_title, clock, hold_button, readings, visit_lines, wait_until }
import ./rules/attempt { Attempt }
import ./rules/kept_night
import ./rules/levels { Level, Move }
import ./rules/time { midnight, ticks_per_minute }
import ./synth { Synth }

with test_tabs, Synth = Silence {}

type Point = (F64, F64)

// Opens a phone on the first night, paused at this tick of the good evening.
fn open_at(window: (Int, Int), tick: Int) -> BrowserTab {
  tab = open_blank_tab()
  tab.add_touch_screen()
  tab.resize(window.0, window.1)
  tab.store(:local, "night", helpers.kept(:kettle, tick))
  tab.visit("/")
  tab.set_frame_rate(10)
  wait(500ms)
  tab
}

fn middle(box: BoundingBox) -> Point { (box.x + box.width / 2.0, box.y + box.height / 2.0) }

// This goes to whatever is at that point of the window.
fn touch(tab: BrowserTab, point: Point, length: Duration = 0s) {
  page = tab.bounding_box(css("html"))
  tab.finger_down(css("html"), point.0 - page.x, point.1 - page.y)
  wait(length)
  tab.finger_up()
}

fn tap(tab: BrowserTab, target: Str, times: Int = 1, apart: Duration = 150ms) {
  point = middle(tab.bounding_box(target))
  for i in 0..times {
    if i > 0 { wait(apart) }
    touch(tab, point)
  }
}

fn caption(tab: BrowserTab) -> Text { tab.texts(css("#hold small")).join("") }

fn expect_clean_win(tab: BrowserTab) {
  touch(tab, middle(tab.bounding_box(hold_button)), length: 6200ms)
  wait(2s)
  expect tab.count(css(".stars .earned")) == 3 and tab.count(css(".one-go")) == 1
  expect tab.texts(css(".lettuce b")) == ["4 of 6"]
}

test "a double tap on “Never mind” leaves a paused raid waiting" {
  set_time_limit(120s)
  tab = open_at((390, 700), 182 * ticks_per_minute + 60)
  tap(tab, "Look back")
  wait(1s)
  tap(tab, "Never mind", times: 2)
  wait(1s)
  expect card_title(tab) == "Paused" and caption(tab) == "Don’t let go…"
  expect_clean_win(tab)
}

test "a double tap on “Play from here” adds no visit" {
  set_time_limit(120s)
  tab = open_at((390, 700), 50 * ticks_per_minute)
  tap(tab, "Look back")
  wait(1s)
  tab.tap(css("#visit-2"))
  wait(1s)
  tap(tab, "Play from here", times: 2)
  wait_until(tab, 42)
  tap(tab, "Pause")
  expect readings(tab) == ["9:42 pm", "60", "40", "5 of 6"]
  wait(1s)
  tap(tab, "Look back")
  expect tab.texts(css(".visit b")) == ["9:13 pm · Feed · 1 leaf", "9:23 pm · Empty · 0 leaves"]
}

test "on a sideways phone, neither tapping into midnight nor a double tap begins the raid" {
  set_time_limit(120s)
  tab = open_at((780, 280), 176 * ticks_per_minute)
  tab.press("escape")
  wait_until(tab, 179)
  big = tab.bounding_box(hold_button)
  for _ in 0..10 {
    touch(tab, (190.0, big.y + 6.0))
    wait(300ms)
  }

  expect card_title(tab) == "Midnight" and clock(tab) == "12:00 am"
  wait(2s)
  creep = tab.bounding_box("Creep downstairs")
  expect creep.overlaps(big)
  for _ in 0..2 {
    touch(tab, (creep.x + creep.width - 6.0, creep.y + creep.height - 6.0))
    wait(150ms)
  }

  expect card_title(tab) == "" and caption(tab) == "Hold for six silent seconds"
  wait_until(tab, 185)
  expect_clean_win(tab)
}
