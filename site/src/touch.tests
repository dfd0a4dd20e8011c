// The browser cancels a touch when something interrupts it, such as an incoming call.
import test_tabs { BrowserTab, css, wait }
import ./helpers { Silence, begin_night, card_title, ending_time, hold_button, is_open, raid_time, ready_to_raid, time_shown }
import ./synth { Synth }

with test_tabs, Synth = Silence {}

fn put_fingers_down(tab: BrowserTab, fingers: Int = 1) {
  for finger in 1..=fingers {
    tab.finger_down(hold_button, F64(finger) * 30.0, 20.0, finger: finger)
  }
}

test "a touch that's canceled in the evening shuts the fridge, and the clock runs on" {
  set_time_limit(120s)
  tab = begin_night(1)
  put_fingers_down(tab, fingers: each(1, 2))
  wait(500ms)
  expect is_open(tab)
  tab.cancel_touch()
  expect not is_open(tab)
  wait(1800ms)  // That's long enough for a hold to have tossed.
  expect card_title(tab) == "" and time_shown(tab) == "9:05 pm"
  expect tab.texts(css(".lettuce b")) == ["6 of 6"]

  // The next hold starts from nothing, and no canceled finger keeps the door open after it.
  tab.key_down("space")
  wait(500ms)
  expect tab.texts(css(".lettuce b")) == ["6 of 6"]
  wait(500ms)
  tab.key_up("space")
  expect tab.texts(css(".lettuce b")) == ["5 of 6"] and not is_open(tab)
}

// It's canceled 4.2 seconds in, so 2.3 more are enough, and 1.5 aren't.
test "a touch that's canceled in the raid pauses it, and just the rest is left to hold" {
  set_time_limit(120s)
  (fingers, rest, title) = each(
    (1, 2300ms, "Cake, in perfect silence"),
    (2, 2300ms, "Cake, in perfect silence"),
    (1, 1500ms, "You lost your nerve"),
  )
  tab = ready_to_raid(1)
  put_fingers_down(tab, fingers: fingers)
  wait(4200ms)
  tab.cancel_touch()
  wait(10s)
  expect card_title(tab) == "Paused" and time_shown(tab) == "12:10 am" and is_open(tab)
  put_fingers_down(tab)
  expect card_title(tab) == ""
  wait(rest)
  tab.finger_up()
  wait(ending_time)
  expect card_title(tab) == title
}

test "a key that's still down keeps the raid going when the touch is canceled" {
  set_time_limit(120s)
  (rest, title) = each((raid_time - 2s, "Cake, in perfect silence"), (1s, "You lost your nerve"))
  tab = ready_to_raid(1)
  put_fingers_down(tab)
  tab.key_down("space")
  wait(2s)
  tab.cancel_touch()
  expect card_title(tab) == "" and is_open(tab)
  wait(rest)
  tab.key_up("space")
  wait(ending_time)
  expect card_title(tab) == title
}
