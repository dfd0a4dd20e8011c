import test_tabs { css, wait }
import ./helpers { Silence, begin, hold }

test "the fridge and the squeal are heard until the page is muted"
    with test_tabs, Synth = Silence {} {
  tab = begin()
  tab.press("space")
  expect Synth.play.calls.map(call => call.args.tone.from) == [170, 2300, 900]
  tab.click("Mute")
  hold(tab, 1s)
  expect Synth.play.calls.size == 3 and tab.texts(css(".lettuce b")) == ["5 of 6"]
  tab.reload()
  expect tab.attribute("Mute", "aria-pressed") == "true"
}

test "the browser's own audio takes every noise of the house" with test_tabs {
  set_time_limit(120s)
  tab = test_tabs.open_tab("/")
  tab.set_frame_rate(4)
  tab.click("Night 6: Full House, 0 stars")
  tab.click("Begin the evening")
  hold(tab, 1500ms)
  wait(22s)
  expect helpers.clock(tab) == "9:58 pm" and tab.texts(css(".lettuce b")) == ["10 of 14"]
}
