// The tooltips, which must be in the keyboard's reach and never in its way.
import test_tabs { css, open_tab, role, wait }
import ./helpers { NoLayout, Silence, begin_night, card_title, is_open, night_button }
import ./ruler { Ruler }
import ./synth { Synth }

with test_tabs, Synth = Silence {}, Ruler = NoLayout {}

test "Esc pauses while the Pause button's tooltip is saying so" {
  tab = begin_night(1, frame_rate: 60)
  tab.hover("Pause")
  wait(1s)
  expect tab.has_text(role(:tooltip), "Esc")
  tab.press("escape")
  expect card_title(tab) == "Paused"
}

test "Space and Esc work at the first press, wherever the pointer or the focus rests" {
  set_time_limit(120s)
  key = each("space", "escape")
  tab = begin_night(1, frame_rate: 60)
  if each(false, true) {
    for _ in 0..each(1, 2, 3) { tab.press("shift+tab") }
  } else {
    tab.hover(
      css(each(".marker:first-of-type", ".verdict", ".sound-kettle p", "[aria-current=step]"))
    )
  }

  wait(1s)
  expect tab.count(role(:tooltip)) == 1
  tab.key_down(key)
  expect is_open(tab) == (key == "space") and (card_title(tab) == "Paused") == (key == "escape")
  expect tab.count(role(:tooltip)) == 0
}

test "the keyboard can find out what a pig's badge and icons mean" {
  tab = open_tab("/")
  tab.click("Night 4: Both Ends, 0 stars")
  var tips = List<Text>()
  for _ in 0..5 {
    tab.press("tab")
    wait(500ms)
    tips.extend(tab.texts(role(:tooltip)))
  }

  expect tips == [
    "Whether it would keep quiet at the fridge alone",
    "Fridge",
    "Kettle",
    "Steps, out of earshot",
  ]
}

test "on every night, whatever has a tooltip can be reached with Tab" {
  tab = open_tab("/")
  tab.click(night_button(each(1..=6)))
  expect tab.count(css("[data-tip]")) > 0
  expect tab.count(css("[data-tip]:not(button, [tabindex='0'])")) == 0
}
