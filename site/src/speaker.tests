import test_tabs { BrowserTab, css, open_tab, wait }
import ./helpers { NoLayout, Silence, begin, card_title, hold, play_until_midnight, ready_to_raid }
import ./ruler { Ruler }
import ./rules/playing

test "the fridge and the squeal are heard until the page is muted"
    with test_tabs, Synth = Silence {}, Ruler = NoLayout {} {
  tab = begin()
  tab.press("space")
  expect Synth.play.calls.map(call => call.args.tone.from) == [170, 2300, 900]
  tab.click("Mute")
  hold(tab, 1s)
  expect Synth.play.calls.size == 3 and tab.texts(css(".lettuce b")) == ["5 of 6"]
  tab.reload()
  expect tab.attribute("Mute", "aria-pressed") == "true"
}

// These lessons leave the pipes, at three minutes past midnight, to tip Mabel over.
fn third_night_at_midnight() -> BrowserTab {
  tab = open_tab("/")
  tab.click("Night 3: Mind the Gap, 0 stars")
  tab.click("Begin the evening")
  play_until_midnight(tab, playing.solution(:gap))
  tab
}

// A squeal is a tone that rises by an octave, from the pig's own pitch.
fn count_squeals(tones: [Tone], pitch: Int) -> Int {
  tones.count(tone => tone.from == pitch and tone.to == 2 * pitch)
}

test "the squeal that gives the raid away is heard"
    with test_tabs, Synth = Silence {}, Ruler = NoLayout {} {
  tab = third_night_at_midnight()
  earlier = Synth.play.calls.size
  hold(tab, 4s)
  expect card_title(tab) == "Wheeked!"
  expect count_squeals(Synth.play.calls[earlier..].map(call => call.args.tone), 1100) == 1
}

// The taps fall before, in and after the noises that these pigs already suspect.
test "each pig is heard as soon as it's seen to squeal, and never while it's quiet"
    with test_tabs, Synth = Silence {}, Ruler = NoLayout {} {
  set_time_limit(120s)
  (night, neighbor, neighbors_pitch) = each(
    ("Night 3: Mind the Gap, 0 stars", "mabel", 1100),
    ("Night 5: Old Habits, 0 stars", "admiral", 720),
  )
  first_tap = each(0, 31, 52)
  tab = open_tab("/")
  tab.set_frame_rate(20)
  tab.click(night)
  tab.click("Begin the evening")
  var were_squealing = [false, false]
  for step in 0..180 {
    earlier = Synth.play.calls.size
    if step % 70 == first_tap { tab.press("space") } else { wait(50ms) }
    tones = Synth.play.calls[earlier..].map(call => call.args.tone)
    for i, (name, pitch) in [("pickle", 1300), (neighbor, neighbors_pitch)] {
      is_squealing = tab.count(css("#mind-{name}.squealing")) == 1
      is_heard = count_squeals(tones, pitch) > 0
      if is_squealing and not were_squealing[i] { expect is_heard }
      if not is_squealing { expect not is_heard }
      were_squealing[i] = is_squealing
    }
  }
}

type WayOn = carry_on | play_from_here | hold_raid

test "however a night that has come back is taken up, that switches the sound on"
    with test_tabs, Synth = Silence {}, Ruler = NoLayout {} {
  way = each(WayOn.all)
  tab = ready_to_raid()
  if way == :hold_raid { tab.key_down("space") }
  earlier = Synth.switch_on.calls.size
  tab.reload()
  if way == :hold_raid { tab.key_up("space") }
  expect Synth.switch_on.calls.size == earlier
  match way {
    :carry_on => tab.click("Carry on")
    :play_from_here => {
      helpers.look_back_at(tab, 30)
      tab.click("Play from here")
    }
    :hold_raid => tab.key_down("space")
  }

  expect card_title(tab) == "" and Synth.switch_on.calls.size == earlier + 1
}

test "the browser's own audio takes every noise of the house" with test_tabs {
  set_time_limit(120s)
  tab = open_tab("/")
  tab.set_frame_rate(4)
  tab.click("Night 6: Full House, 0 stars")
  tab.click("Begin the evening")
  hold(tab, 1500ms)
  wait(22s)
  expect helpers.clock(tab) == "9:58 pm" and tab.texts(css(".lettuce b")) == ["10 of 14"]
}
