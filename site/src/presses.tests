// A press works only the button that it was aimed at, whatever comes up under it.
import test_tabs { BoundingBox, BrowserTab, css, wait }
import ./helpers {
  Silence, WindowSize, caption, card_title, ending_time, hold_button, kept, open_window, raid_time,
  readings, time_shown, wait_until,
}
import ./rules/time { midnight, ticks_per_minute }
import ./synth { Synth }

with test_tabs, Synth = Silence {}

type Point = (F64, F64)

// Opens a phone on the first night, paused at this tick of the good evening.
fn open_paused(window: WindowSize, tick: Int) -> BrowserTab {
  tab = open_window(window, has_touch: true, night: kept(:kettle, tick))
  tab.set_frame_rate(10)
  wait(500ms)  // The card grows as it comes, and has to be still before it's measured.
  tab
}

fn middle(box: BoundingBox) -> Point { (box.x + box.width / 2.0, box.y + box.height / 2.0) }

// This goes to whatever is at that point of the window.
fn touch_point(tab: BrowserTab, point: Point, length: Duration = 0s) {
  page = tab.bounding_box(css("html"))
  tab.finger_down(css("html"), point.0 - page.x, point.1 - page.y)
  wait(length)
  tab.finger_up()
}

fn tap(tab: BrowserTab, target: Str, times: Int = 1, apart: Duration = 150ms) {
  point = middle(tab.bounding_box(target))
  for i in 0..times {
    if i > 0 { wait(apart) }
    touch_point(tab, point)
  }
}

fn expect_clean_win(tab: BrowserTab) {
  touch_point(tab, middle(tab.bounding_box(hold_button)), length: raid_time)
  wait(ending_time)
  expect tab.count(css(".stars .earned")) == 3 and tab.count(css(".one-go")) == 1
  expect tab.texts(css(".lettuce b")) == ["4 of 6"]
}

test "a double tap on “Never mind” leaves a paused raid waiting" {
  set_time_limit(120s)
  tab = open_paused((390, 700), 182 * ticks_per_minute + 60)
  tap(tab, "Look back")
  wait(1s)
  tap(tab, "Never mind", times: 2)
  wait(1s)
  expect card_title(tab) == "Paused" and caption(tab) == "Don’t let go…"
  expect_clean_win(tab)
}

test "a double tap on “Play from here” adds no visit" {
  set_time_limit(120s)
  tab = open_paused((390, 700), 50 * ticks_per_minute)
  tap(tab, "Look back")
  wait(1s)
  tab.tap(css("#visit-2"))
  wait(1s)
  tap(tab, "Play from here", times: 2)
  wait_until(tab, 42)
  tap(tab, "Pause")
  expect readings(tab) == ["9:42 pm", "60", "40", "5 of 6"]
  wait(1s)
  tap(tab, "Look back")
  expect tab.texts(css(".visit b")) == ["9:13 pm · Feed · 1 leaf", "9:23 pm · Empty · 0 leaves"]
}

test "on a sideways phone, neither tapping into midnight nor a double tap begins the raid" {
  set_time_limit(120s)
  tab = open_paused((780, 280), 176 * ticks_per_minute)
  tab.press("escape")
  wait_until(tab, 179)
  big = tab.bounding_box(hold_button)
  for _ in 0..10 {
    touch_point(tab, (190.0, big.y + 6.0))
    wait(300ms)
  }

  expect card_title(tab) == "Midnight" and time_shown(tab) == "12:00 am"
  wait(2s)
  creep = tab.bounding_box("Creep downstairs")
  expect creep.overlaps(big)
  for _ in 0..2 {
    touch_point(tab, (creep.x + creep.width - 6.0, creep.y + creep.height - 6.0))
    wait(150ms)
  }

  expect card_title(tab) == "" and caption(tab) == "Hold for six silent seconds"
  wait_until(tab, 185)
  expect_clean_win(tab)
}

const windows = [(320, 568), (390, 700), (768, 1024), (568, 320), (780, 280), (1280, 720)]
const any_control = "button, input"

// All that a press could change, but not what the clock does.
fn state(tab: BrowserTab) -> List<Text> {
  night = tab.stored(:local, "night") else ""
  picked = if tab.is_visible("Minute") { tab.value("Minute") } else { "" }
  [card_title(tab), caption(tab), picked, "{night.split_text("open").list().size - 1} visits"]
    + tab.texts(css("[aria-current=step] b"))
    + ["{tab.count(css("[aria-pressed=true]"))} switched on"]
}

// A point in each control that has come up where one of these was.
fn traps(tab: BrowserTab, before: [BoundingBox], window: WindowSize) -> List<Point> {
  after = tab.bounding_boxes(css(any_control)).filter(box => not before.has(box))
  before.flat_map(was => after.filter_map(box => {
    (x, y) = (max(was.x, box.x), max(max(was.y, box.y), 0.0))
    width = min(was.x + was.width, box.x + box.width) - x
    height = min(min(was.y + was.height, box.y + box.height), F64(window.1)) - y
    if width > 2.0 and height > 2.0 { middle(BoundingBox { x, y, width, height }) } else { none }
  }))
}

fn press_point(tab: BrowserTab, point: Point, by_mouse: Bool) {
  if not by_mouse { return touch_point(tab, point) }
  page = tab.bounding_box(css("html"))
  tab.point_at(css("html"), point.0 - page.x, point.1 - page.y)
  tab.pointer_down()
  tab.pointer_up()
}

type Screen = running | paused | paused_raid | midnight | lost | briefing

fn open_on(screen: Screen, window: WindowSize) -> BrowserTab {
  tab = open_paused(window, match screen {
    :running | :paused | :briefing => 50 * ticks_per_minute
    :midnight => midnight - 1
    :paused_raid | :lost => 183 * ticks_per_minute
  })

  match screen {
    :running | :midnight => tab.press("escape")
    :lost => tab.press("space")
    :briefing => tab.press_in("Start over", "enter")
    :paused | :paused_raid => {}
  }

  wait(if screen == :lost { ending_time + 500ms } else { 1s })
  tab
}

// Each button that changes what's on show, with its screen and whether the player is looking back.
const changes: List<(Screen, Bool, Text)> = [
  (:briefing, false, "Begin the evening"),
  (:running, false, "Pause"),
  (:paused, false, "Carry on"),
  (:paused, false, "Look back"),
  (:paused, false, "Start over"),
  (:paused, true, "Play from here"),
  (:paused, true, "Never mind"),
  (:paused_raid, true, "Never mind"),
  (:midnight, false, "Creep downstairs"),
  (:midnight, true, "Play from here"),
  (:lost, false, "Try again"),
  (:lost, false, "Back to midnight"),
  (:lost, false, "Look back"),
  (:lost, true, "Never mind"),
]

test "in any window, a second tap or click anywhere on a button works nothing that took its place" {
  set_time_limit(120s)
  (size, change) = (each(0..windows.size), each(0..changes.size))
  (screen, is_looking_back, name) = changes[change]
  by_mouse = (size + change) % 2 == 0
  tab = open_on(screen, windows[size])
  if is_looking_back { tab.press_in("Look back", "enter") }
  tab.focus(name)
  button = tab.bounding_box(name)
  press_point(tab, middle(button), by_mouse)
  wait(300ms)
  (after_one, focused) = (state(tab), tab.texts(css("button:focus")))
  for point in traps(tab, [button], windows[size]) + [middle(button)] {
    press_point(tab, point, by_mouse)
    expect state(tab) == after_one

    // Pause stays where it is, and a press on any disabled button takes the focus away.
    if name != "Pause" { expect tab.texts(css("button:focus")) == focused }
  }
}

test "in any window, a card that comes up by itself takes no tap that was meant for what it covers" {
  set_time_limit(120s)
  window = each((320, 568), (568, 320), (667, 331), (780, 280))
  is_raid = each(false, true)
  tab = open_paused(window, if is_raid { midnight + 24 } else { midnight - 4 })
  tab.press(if is_raid { "space" } else { "escape" })
  covered = tab.bounding_boxes(css(any_control))
  title = if is_raid { "You lost your nerve" } else { "Midnight" }
  while card_title(tab) == "" { wait(100ms) }
  wait(200ms)
  for point in traps(tab, covered, window) {
    touch_point(tab, point)
    expect card_title(tab) == title
  }
}

test "however slowly the big button is tapped into midnight, the card waits for a second's rest" {
  set_time_limit(120s)
  (down, up) = each((0s, 100ms), (100ms, 500ms), (1s, 900ms))
  tab = open_paused((780, 280), midnight - 8)
  tab.press("escape")

  // "Creep downstairs" comes up under the first of these, and "Look back" under the second.
  big = tab.bounding_box(hold_button)
  points = [(big.x + 20.0, big.y + 4.0), (big.x + big.width - 40.0, big.y + 4.0)]
  for i in 0..8 {
    touch_point(tab, points[i % 2], length: down)
    wait(up)
  }

  expect card_title(tab) == "Midnight"
  wait(1s - up)
  touch_point(tab, points[0])
  expect card_title(tab) == "" and caption(tab) == "Hold for six silent seconds"
}

test "lifting a finger after the raid presses nothing, and a fresh tap there does" {
  set_time_limit(120s)
  tab = open_paused((667, 331), midnight + 8)
  tab.press("escape")
  point = middle(tab.bounding_box(hold_button))

  // The finger lifts after the card's first 0.38 seconds, when it no longer holds presses back.
  touch_point(tab, point, length: raid_time + ending_time + 100ms)
  expect card_title(tab) == "Cake, in perfect silence"
  wait(500ms)
  touch_point(tab, point)
  expect card_title(tab) == "Night 1: The Kettle"
}

test "a fresh press works half a second after a double tap" {
  set_time_limit(120s)
  (screen, name, length, result) = each(
    (Screen.paused, "Play from here", 1s, "3 of 6"),
    (Screen.paused_raid, "Never mind", raid_time + ending_time, "Cake, in perfect silence"),
  )
  tab = open_on(screen, (390, 700))
  tab.press_in("Look back", "enter")
  point = middle(tab.bounding_box(name))
  tap(tab, name, times: 2, apart: 300ms)
  wait(500ms)
  touch_point(tab, point, length: length)
  expect tab.is_visible(result)
}

test "in the evening, every tap on the big button counts, however soon and however fast" {
  set_time_limit(120s)
  tab = open_on(:paused, (390, 700))
  tab.press_in("Look back", "enter")
  (pressed, beside) = (tab.bounding_box("Play from here"), tab.bounding_box("Never mind"))
  touch_point(tab, middle(pressed))

  // Where the last button was, a tap can't be told from half of a double tap until that's over.
  (point, missed) = each((middle(beside), 0), (middle(pressed), 3))
  for _ in 0..10 {
    wait(100ms)
    touch_point(tab, point)
  }

  expect state(tab).has("{3 + 10 - missed} visits")
}

test "a second tap that just misses is still half of the double tap, but a neighbor's isn't" {
  set_time_limit(120s)
  tab = open_on(:paused, (390, 700))
  tab.press_in("Look back", "enter")
  (earlier, later) = (tab.bounding_box("A minute earlier"), tab.bounding_box("A minute later"))
  for _ in 0..3 { touch_point(tab, middle(earlier)) }
  touch_point(tab, (later.x + 2.0, middle(later).1))
  expect time_shown(tab) == "9:48 pm"
  play = tab.bounding_box("Play from here")
  for past_edge in [-4.0, 8.0] {
    touch_point(tab, (play.x + play.width + past_edge, middle(play).1))
  }

  expect tab.is_visible(hold_button) and state(tab).has("3 visits")
}

test "a button that stays put takes both clicks of a double click" {
  set_time_limit(120s)
  tab = open_window((1280, 800))
  tab.click("Begin the evening")
  wait(1s)
  for name in ["Mute", "Hurry to midnight"] {
    point = middle(tab.bounding_box(name))
    for is_on in ["true", "false"] {
      press_point(tab, point, true)
      wait(150ms)
      expect tab.attribute(name, "aria-pressed") == is_on
    }
  }

  wait_until(tab, 10)
  wait(4s)
  expect time_shown(tab) == "9:20 pm"
}
