// The stars and the marks, and saving them.
import test_tabs { BrowserTab, css, open_tab }
import ./helpers {
  NoLayout, Silence, begin_night, card_title, hold, hurry_downstairs, look_back_at, night_button,
  play_moves, raid, raid_time, ready_to_raid, wait_until,
}
import ./ruler { Ruler }
import ./rules/playing { lessons, noisy_start }
import ./synth { Synth }

with test_tabs, Synth = Silence {}, Ruler = NoLayout {}

fn lit_stars(tab: BrowserTab) -> Int { tab.count(css("nav .lit")) }

test "stars outlast a reload, which opens the first night that's still to be won" {
  tab = ready_to_raid(1)
  expect lit_stars(tab) == 0
  hold(tab, raid_time)
  tab.reload()
  expect lit_stars(tab) == 3 and card_title(tab) == "Night 2: The Cuckoo"
}

test "a worse win doesn't take stars away" {
  tab = ready_to_raid(1)
  hold(tab, raid_time)
  tab.click("Night 1: The Kettle, 3 stars, in one go")
  tab.click("Begin the evening")
  play_moves(tab, noisy_start + lessons(:kettle))
  hurry_downstairs(tab)
  raid(tab)
  expect tab.texts(css(".stars .earned")) == ["Get the snack", "Have a leaf left over"]
  expect lit_stars(tab) == 3
}

test "saved stars that make no sense are ignored" {
  tab = open_tab("/")
  (stars, expected) = each((2, 2), (9, 0))
  tab.store(:local, "progress", "\{\"stars\":\{\"kettle\":{stars}}}")
  tab.reload()
  expect lit_stars(tab) == expected
}

// Stars are saved under a night's name in the code, and `stet check` wouldn't notice a new one.
test "stars that were saved for each of the six nights are still found" {
  tab = open_tab("/")
  names = ["kettle", "cuckoo", "gap", "both_ends", "old_habits", "full_house"]
  number = each(1..=6)
  tab.store(:local, "progress", "\{\"stars\":\{\"{names[number - 1]}\":2}}")
  tab.reload()
  expect lit_stars(tab) == 2 and tab.count(css("nav button:nth-of-type({number}) .lit")) == 2
}

fn first_button(tab: BrowserTab) -> Text { tab.name_of(night_button(1)) }

// The marks on the ending card, and on the nights' buttons.
fn marks(tab: BrowserTab) -> (Int, Int) { (tab.count(css(".one-go")), tab.count(css("nav .mark"))) }

test "only looking keeps the mark, and a later loss takes nothing away" {
  set_time_limit(120s)
  tab = begin_night(1)
  play_moves(tab, [:feed(13), :peek(23), :feed(43), :peek(53), :peek(60)])
  wait_until(tab, 180)
  look_back_at(tab, 30)
  tab.press("escape")
  play_moves(tab, [:raid(182)])
  expect tab.count(css(".stars .earned")) == 3 and marks(tab) == (1, 1)
  look_back_at(tab, 5)
  tab.click("Play from here")
  hurry_downstairs(tab)
  raid(tab)
  expect card_title(tab) == "Wheeked!" and marks(tab) == (0, 1)
  tab.reload()
  expect first_button(tab) == "Night 1: The Kettle, 3 stars, in one go" and marks(tab) == (0, 1)
}

test "a win after going back has no mark, until a win in one go, however few its stars" {
  set_time_limit(120s)
  tab = ready_to_raid(1)
  tab.press("escape")
  look_back_at(tab, 178)
  tab.click("Play from here")
  play_moves(tab, [:raid(182)])
  expect tab.count(css(".stars .earned")) == 3 and marks(tab) == (0, 0)
  tab.reload()
  tab.click("Night 1: The Kettle, 3 stars")
  tab.click("Begin the evening")
  play_moves(tab, noisy_start + lessons(:kettle))
  hurry_downstairs(tab)
  raid(tab)
  expect tab.count(css(".stars .earned")) == 2 and marks(tab) == (1, 1) and lit_stars(tab) == 3
}

type Route = nine_o_clock | open_since_nine | early_visit | start_over

test "starting again from nine by any route is a fresh try" {
  set_time_limit(120s)
  tab = begin_night(1)
  play_moves(tab, [:feed(0), :peek(13)])
  tab.press("escape")
  look_back_at(tab, 10)
  tab.click("Play from here")
  tab.press("escape")
  route = each(Route.all)
  tab.click(if route == :start_over { "Start over" } else { "Look back" })
  match route {
    :nine_o_clock => tab.type("Minute", "0")
    :open_since_nine => tab.type("Minute", "2")
    :early_visit => tab.click(css("#visit-0"))
    :start_over => {}
  }

  tab.click(if route == :start_over { "Begin the evening" } else { "Play from here" })
  play_moves(tab, lessons(:kettle))
  hurry_downstairs(tab)
  raid(tab)
  expect marks(tab) == (1, 1)
}

test "a night that was won before there was a way back has the mark, and keeps it" {
  tab = open_tab("/")
  tab.store(:local, "progress", "\{\"stars\":\{\"cuckoo\":2}}")
  tab.reload()
  expect tab.is_visible("Night 2: The Cuckoo, 2 stars, in one go") and marks(tab) == (0, 1)
  tab.set_frame_rate(10)
  tab.click("Begin the evening")
  play_moves(tab, lessons(:kettle))
  hurry_downstairs(tab)
  tab.press("escape")
  tab.click("Look back")
  tab.click("Play from here")
  play_moves(tab, [:raid(182)])
  tab.reload()
  expect first_button(tab) == "Night 1: The Kettle, 3 stars"
  expect tab.is_visible("Night 2: The Cuckoo, 2 stars, in one go") and marks(tab) == (0, 1)
}

test "the last night leads to no other, and once all are won the page opens on the first" {
  set_time_limit(120s)
  tab = open_tab("/")
  stars = `{"kettle":3,"cuckoo":3,"gap":3,"both_ends":3,"old_habits":3}`
  tab.store(:local, "progress", "\{\"stars\":{stars}}")
  tab.reload()
  tab.set_frame_rate(10)
  tab.click("Begin the evening")
  play_moves(tab, [:feed(70), :peek(86), :feed(130), :peek(152), :peek(175), :raid(182)])
  expect tab.count(css(".stars .earned")) == 3 and marks(tab) == (1, 6)
  expect tab.texts(css(".lettuce b")) == ["6 of 14"]
  expect tab.texts(css(".note button")) == ["Play it again", "Look back"]
  tab.reload()
  expect card_title(tab) == "Night 1: The Kettle" and lit_stars(tab) == 18
}
