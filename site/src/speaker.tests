// What's heard, and when.
import test_tabs { css, wait }
import ./helpers {
  NoLayout, Silence, begin_night, card_title, hold, look_back_at, minute_time, ready_to_raid,
  tick_time, time_shown,
}
import ./ruler { Ruler }

test "the fridge and the squeal are heard until the page is muted"
    with test_tabs, Synth = Silence {}, Ruler = NoLayout {} {
  tab = begin_night(1, frame_rate: 60)
  tab.press("space")
  expect Synth.play.calls.map(call => call.args.tone.from) == [170, 2300, 900]
  tab.click("Mute")
  hold(tab, 1s)
  expect Synth.play.calls.size == 3 and tab.texts(css(".lettuce b")) == ["5 of 6"]
  tab.reload()
  expect tab.attribute("Mute", "aria-pressed") == "true"
}

// A squeal is a tone that rises by an octave, from the pig's own pitch.
fn count_squeals(tones: [Tone], pitch: Int) -> Int {
  tones.count(tone => tone.from == pitch and tone.to == 2 * pitch)
}

test "the squeal that gives the raid away is heard"
    with test_tabs, Synth = Silence {}, Ruler = NoLayout {} {
  // The pipes tip Mabel over at three minutes past midnight.
  tab = ready_to_raid(3)
  earlier = Synth.play.calls.size
  hold(tab, 4s)
  expect card_title(tab) == "Wheeked!"
  expect count_squeals(Synth.play.calls[earlier..].map(call => call.args.tone), 1100) == 1
}

// The taps fall before, in and after the noises that these pigs already suspect.
test "each pig is heard as soon as it's seen to squeal, and never while it's quiet"
    with test_tabs, Synth = Silence {}, Ruler = NoLayout {} {
  set_time_limit(120s)
  (night, neighbor, neighbors_pitch) = each((3, "mabel", 1100), (5, "admiral", 720))
  first_tap = each(0, 31, 52)
  tab = begin_night(night, frame_rate: 20)
  var were_squealing = [false, false]
  for step in 0..180 {
    earlier = Synth.play.calls.size
    if step % 70 == first_tap { tab.press("space") } else { wait(tick_time) }
    tones = Synth.play.calls[earlier..].map(call => call.args.tone)
    for i, (name, pitch) in [("pickle", 1300), (neighbor, neighbors_pitch)] {
      is_squealing = tab.count(css("#mind-{name}.squealing")) == 1
      is_heard = count_squeals(tones, pitch) > 0
      if is_squealing and not were_squealing[i] { expect is_heard }
      if not is_squealing { expect not is_heard }
      were_squealing[i] = is_squealing
    }
  }
}

type WayOn = carry_on | play_from_here | hold_raid

test "however a night that has come back is taken up, that switches the sound on"
    with test_tabs, Synth = Silence {}, Ruler = NoLayout {} {
  way = each(WayOn.all)
  tab = ready_to_raid(1)
  if way == :hold_raid { tab.key_down("space") }
  earlier = Synth.switch_on.calls.size
  tab.reload()
  if way == :hold_raid { tab.key_up("space") }
  expect Synth.switch_on.calls.size == earlier
  match way {
    :carry_on => tab.click("Carry on")
    :play_from_here => {
      look_back_at(tab, 30)
      tab.click("Play from here")
    }
    :hold_raid => tab.key_down("space")
  }

  expect card_title(tab) == "" and Synth.switch_on.calls.size == earlier + 1
}

test "the browser's own audio takes every noise of the house" with test_tabs {
  set_time_limit(120s)
  tab = begin_night(6, frame_rate: 4)
  hold(tab, 1500ms)  // With the wait, that passes the last of the noises, at 9:52.
  wait(minute_time * 55)
  expect time_shown(tab) == "9:58 pm" and tab.texts(css(".lettuce b")) == ["10 of 14"]
}
