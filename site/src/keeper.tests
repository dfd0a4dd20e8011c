// The kept night is shared by all of a browser's tabs, and shares its room with the stars.
import test_tabs { css, open_tab, wait }
import ./helpers {
  NoLayout, Silence, begin_night, card_title, hold, look_back_at, minute_time, night_card_and_time,
  paused_after_three_visits, raid_time, ready_to_raid, time_shown, wait_until,
}
import ./ruler { Ruler }
import ./synth { Synth }

with test_tabs, Synth = Silence {}, Ruler = NoLayout {}

fn in_a_new_tab() -> List<Text> {
  tab = open_tab("/")
  shown = night_card_and_time(tab)
  tab.close()
  shown
}

test "the night that was last played is kept, whatever becomes of a tab that's been left" {
  first = paused_after_three_visits()
  second = begin_night(4)
  wait_until(second, 10)
  second.hide()
  expect card_title(first) == "Paused" and time_shown(first) == "9:50 pm"
  look_back_at(first, 20)
  first.press("escape")
  first.hide()
  first.show()
  expect in_a_new_tab() == ["4", "Paused", "9:10 pm"]
  first.click("Carry on")
  wait_until(first, 55)
  first.close()
  second.close()
  expect in_a_new_tab() == ["1", "Paused", "9:55 pm"]
}

test "two tabs that run at once leave one whole night, from the one that ran on" {
  first = begin_night(2)
  second = begin_night(4)
  hold(first, 1s)
  wait(minute_time * 8)
  (left, played, number, leaves) =
    each((first, second, "4", "14 of 14"), (second, first, "2", "5 of 7"))
  left.press("escape")
  wait_until(played, 15)
  left.reload()
  expect left.texts(css("[aria-current=step] b, .lettuce b")) == [number, leaves]
  expect time_shown(left) == "9:15 pm"
}

test "a tab that's been left doesn't bring back a night that was thrown away in another" {
  first = begin_night(2)
  wait_until(first, 10)
  first.hide()
  second = open_tab("/")
  second.click("Start over")
  first.show()
  first.reload()
  expect card_title(first) == "Night 1: The Kettle"
}

test "stars that are won in one tab outlast the same night's being played on in another" {
  first = ready_to_raid(1)
  first.press("escape")
  second = open_tab("/")
  second.click("Carry on")
  hold(second, raid_time)
  expect in_a_new_tab() == ["2", "Night 2: The Cuckoo", "9:00 pm"]
  first.click("Carry on")
  wait_until(first, 185)
  first.reload()
  expect card_title(first) == "Paused" and time_shown(first) == "12:05 am"
  expect first.is_visible("Night 1: The Kettle, 3 stars, in one go")
}

test "when the browser can't save, the game plays on, and no out-of-date night comes back" {
  tab = open_tab("/")
  tab.store(:local, "progress", `{"stars":{"kettle":3}}`)
  tab.set_frame_rate(10)
  tab.click("Begin the evening")
  wait_until(tab, 10)
  tab.set_storage_full(true)
  hold(tab, 1s)
  wait_until(tab, 20)
  expect tab.texts(css(".lettuce b")) == ["5 of 6"] and card_title(tab) == ""
  has_room_again = each(false, true)
  tab.set_storage_full(not has_room_again)
  wait_until(tab, 25)
  tab.reload()
  expect card_title(tab) == if has_room_again { "Paused" } else { "Night 2: The Cuckoo" }
  expect time_shown(tab) == if has_room_again { "9:25 pm" } else { "9:00 pm" }
  expect tab.is_visible("Night 1: The Kettle, 3 stars, in one go")
}

// Chromium gives a site this many characters, for its keys and their values together.
const quota = 5 * 1024 * 1024

test "a win's stars are saved when the kept night has taken the last of the room" {
  set_time_limit(120s)
  tab = ready_to_raid(1)
  expect tab.bounding_box(css(".clock")).width > 0.0  // Only Chromium runs out of room.
  tab.key_down("space")
  wait(5500ms)  // That leaves half a second of the raid.
  night = tab.stored(:local, "night") else panic("the raid is kept")
  tab.store(:local, "x", "x".repeat(quota - "x".size - "night".size - night.size - 4))
  wait(300ms)
  expect tab.stored(:local, "night") is not none
  wait(3s)
  tab.reload()
  expect tab.is_visible("Night 1: The Kettle, 3 stars, in one go")
}
