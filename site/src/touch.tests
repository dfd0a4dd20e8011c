// Playing by finger. Taps that land on the wrong button are in presses.tests.
import test_tabs { BrowserTab, css, wait }
import ./helpers {
  Silence, begin_night, card_title, ending_time, hold_button, is_open, open_window, play_moves,
  raid_time, ready_to_raid, time_shown, wait_until,
}
import ./synth { Synth }

with test_tabs, Synth = Silence {}

test "on a phone, the fullest night fits, and a finger works the button" {
  set_time_limit(120s)
  tab = open_window((360, 740), has_touch: true)
  tab.tap("Night 6: Full House, 0 stars")
  tab.tap("Begin the evening")
  button = tab.bounding_box(hold_button)
  expect not tab.overflows_horizontally(css("html")) and button.y + button.height <= 740.0
  tab.finger_down(hold_button, 20.0, 20.0)

  // A finger that slides off the button is still holding it.
  tab.finger_move(css(".clock"), 5.0, 5.0)
  wait(1s)
  tab.finger_up()
  expect tab.texts(css(".lettuce b")) == ["10 of 14"] and tab.count(css(".fridge.open")) == 0
}

test "a finger drags to a minute on the strip, picks a visit, and plays on" {
  set_time_limit(120s)
  tab = open_window((390, 664), has_touch: true)
  tab.set_frame_rate(10)
  tab.tap("Begin the evening")
  play_moves(tab, [:feed(13), :peek(23), :feed(43)])
  wait_until(tab, 50)
  tab.tap("Pause")
  tab.tap("Look back")

  // The strip runs to ten o'clock, so 9:30 is in the middle of it.
  lanes = css(".lanes")
  width = tab.bounding_box(lanes).width
  tab.finger_down(lanes, width * 50.0 / 60.0, 20.0)
  tab.finger_move(lanes, width * 0.6, 20.0)
  tab.finger_move(lanes, width * 0.5, 20.0)
  tab.finger_up()
  expect time_shown(tab) == "9:30 pm"
  tab.tap(css("#visit-1"))
  expect time_shown(tab) == "9:18 pm"
  tab.tap("Play from here")
  wait(1s)
  expect time_shown(tab) == "9:20 pm"
}

fn put_fingers_down(tab: BrowserTab, fingers: Int = 1) {
  for finger in 1..=fingers {
    tab.finger_down(hold_button, F64(finger) * 30.0, 20.0, finger: finger)
  }
}

// The browser cancels a touch when something interrupts it, such as an incoming call.
test "a touch that's canceled in the evening shuts the fridge, and the clock runs on" {
  set_time_limit(120s)
  tab = begin_night(1)
  put_fingers_down(tab, fingers: each(1, 2))
  wait(500ms)
  expect is_open(tab)
  tab.cancel_touch()
  expect not is_open(tab)
  wait(1800ms)  // That's long enough for a hold to have tossed.
  expect card_title(tab) == "" and time_shown(tab) == "9:05 pm"
  expect tab.texts(css(".lettuce b")) == ["6 of 6"]

  // The next hold starts from nothing, and no canceled finger keeps the door open after it.
  tab.key_down("space")
  wait(500ms)
  expect tab.texts(css(".lettuce b")) == ["6 of 6"]
  wait(500ms)
  tab.key_up("space")
  expect tab.texts(css(".lettuce b")) == ["5 of 6"] and not is_open(tab)
}

// It's canceled 4.2 seconds in, so 2.3 more are enough, and 1.5 aren't.
test "a touch that's canceled in the raid pauses it, and just the rest is left to hold" {
  set_time_limit(120s)
  (fingers, rest, title) = each(
    (1, 2300ms, "Cake, in perfect silence"),
    (2, 2300ms, "Cake, in perfect silence"),
    (1, 1500ms, "You lost your nerve"),
  )
  tab = ready_to_raid(1)
  put_fingers_down(tab, fingers: fingers)
  wait(4200ms)
  tab.cancel_touch()
  wait(10s)
  expect card_title(tab) == "Paused" and time_shown(tab) == "12:10 am" and is_open(tab)
  put_fingers_down(tab)
  expect card_title(tab) == ""
  wait(rest)
  tab.finger_up()
  wait(ending_time)
  expect card_title(tab) == title
}

test "a key that's still down keeps the raid going when the touch is canceled" {
  set_time_limit(120s)
  (rest, title) = each((raid_time - 2s, "Cake, in perfect silence"), (1s, "You lost your nerve"))
  tab = ready_to_raid(1)
  put_fingers_down(tab)
  tab.key_down("space")
  wait(2s)
  tab.cancel_touch()
  expect card_title(tab) == "" and is_open(tab)
  wait(rest)
  tab.key_up("space")
  wait(ending_time)
  expect card_title(tab) == title
}
