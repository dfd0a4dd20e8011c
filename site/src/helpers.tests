import test_tabs { BrowserTab, css, open_tab, wait }
import ./rules/levels { Move }
import ./synth { Synth, Tone }

pub data Silence {}

pub Silence is Synth {
  fn switch_on(self) {}
  fn play(self, _tone: Tone) {}
}

pub const hold_button = "Hold to open the fridge"

pub fn begin() -> BrowserTab {
  tab = open_tab("/")
  tab.click("Begin the evening")
  tab
}

pub fn hold(tab: BrowserTab, time: Duration) {
  tab.key_down("space")
  wait(time)
  tab.key_up("space")
}

pub fn card_title(tab: BrowserTab) -> Text { tab.texts(css(".note h2")).join("") }

pub fn clock(tab: BrowserTab) -> Text { tab.texts(css(".clock")).join("") }

pub fn is_open(tab: BrowserTab) -> Bool { tab.count(css(".fridge.open")) == 1 }

pub fn hurry_downstairs(tab: BrowserTab) {
  tab.click("Hurry to midnight")
  tab.set_frame_rate(4)
  wait(6500ms)
  tab.set_frame_rate(10)
  tab.click("Creep downstairs")
}

// Plays an evening's moves from nine o'clock, in which a minute lasts 400ms, and hurries through
// the rest.
pub fn play_until_midnight(tab: BrowserTab, moves: [Move]) {
  tab.set_frame_rate(10)
  var elapsed = 0s
  for move in moves {
    (minute, length) = match move {
      :feed(minute) => (minute, 1s)
      :peek(minute) => (minute, 100ms)
      :raid(_) => break
    }

    wait(400ms * minute + 100ms - elapsed)
    hold(tab, length)
    elapsed = 400ms * minute + 100ms + length
  }

  wait(1600ms)
  hurry_downstairs(tab)
}

// The first night at midnight, with Biscuit fooled.
pub fn ready_to_raid() -> BrowserTab {
  tab = begin()
  play_until_midnight(tab, levels.solution(:kettle))
  tab
}
