import test_tabs { BrowserTab, css, open_tab, wait }
import ./helpers { Silence, begin, card_title, clock, hold, play_until_midnight, ready_to_raid }
import ./rules/levels { Move }
import ./synth { Synth }

with test_tabs, Synth = Silence {}

fn lit_stars(tab: BrowserTab) -> Int { tab.count(css("nav .lit")) }

test "stars outlast a reload, which opens the first night that's still to be won" {
  tab = ready_to_raid()
  expect lit_stars(tab) == 0
  hold(tab, 6200ms)
  tab.reload()
  expect lit_stars(tab) == 3 and card_title(tab) == "Night 2: The Cuckoo"
}

test "a worse win doesn't take stars away" {
  tab = ready_to_raid()
  hold(tab, 6200ms)
  tab.click("Night 1: The Kettle, 3 stars")
  tab.click("Begin the evening")
  noise: List<Move> = [:peek(0), :peek(4), :peek(8)]
  play_until_midnight(tab, noise + levels.solution(:kettle))
  hold(tab, 8200ms)
  expect tab.texts(css(".stars .earned")) == ["Get the snack", "Have a leaf left over"]
  expect lit_stars(tab) == 3
}

test "choosing another night in the middle of a hold starts it clean" {
  tab = begin()
  tab.key_down("space")
  wait(1s)
  tab.click("Night 4: Both Ends, 0 stars")
  tab.click("Begin the evening")
  wait(1s)
  expect tab.count(css(".fridge.open")) == 0 and tab.count(css(".ripple")) == 0
  expect tab.texts(css(".lettuce b")) == ["14 of 14"] and clock(tab) == "9:02 pm"
}

test "saved stars that make no sense are ignored" {
  tab = open_tab("/")
  (stars, expected) = each((2, 2), (9, 0))
  tab.store(:local, "progress", "\{\"stars\":\{\"kettle\":{stars}}}")
  tab.reload()
  expect lit_stars(tab) == expected
}

// Stars are saved under a night's name in the code, and `stet check` wouldn't notice a new one.
test "stars that were saved for each of the six nights are still found" {
  tab = open_tab("/")
  names = ["kettle", "cuckoo", "gap", "both_ends", "old_habits", "full_house"]
  number = each(1..=6)
  tab.store(:local, "progress", "\{\"stars\":\{\"{names[number - 1]}\":2}}")
  tab.reload()
  expect lit_stars(tab) == 2 and tab.count(css("nav button:nth-of-type({number}) .lit")) == 2
}
