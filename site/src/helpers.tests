import test_tabs { BrowserTab, css, open_tab, wait }
import ./aims { Control }
import ./ruler { Ruler }
import ./rules/attempt { Attempt }
import ./rules/kept_night
import ./rules/levels { Level }
import ./rules/playing { Move }
import ./synth { Synth, Tone }

pub data Silence {}

pub Silence is Synth {
  fn switch_on(self) {}
  fn play(self, _tone: Tone) {}
}

// With nothing measured, no press is stray, and a test needn't move to Chromium.
pub data NoLayout {}

pub NoLayout is Ruler {
  fn controls(self) -> List<Control> { [] }
}

pub const hold_button = "Hold to open the fridge"

pub fn begin() -> BrowserTab {
  tab = open_tab("/")
  tab.click("Begin the evening")
  tab
}

pub fn hold(tab: BrowserTab, time: Duration) {
  tab.key_down("space")
  wait(time)
  tab.key_up("space")
}

pub fn card_title(tab: BrowserTab) -> Text { tab.texts(css(".note h2")).join("") }

pub fn clock(tab: BrowserTab) -> Text { tab.texts(css(".clock")).join("") }

pub fn is_open(tab: BrowserTab) -> Bool { tab.count(css(".fridge.open")) == 1 }

pub fn hurry_downstairs(tab: BrowserTab) {
  tab.click("Hurry to midnight")
  tab.set_frame_rate(4)
  wait(6500ms)
  tab.set_frame_rate(10)
  tab.click("Creep downstairs")
}

// Plays an evening's moves from nine o'clock, in which a minute lasts 400ms, and hurries through
// the rest.
pub fn play_until_midnight(tab: BrowserTab, moves: [Move]) {
  tab.set_frame_rate(10)
  var elapsed = 0s
  for move in moves {
    (minute, length) = match move {
      :feed(minute) => (minute, 1s)
      :peek(minute) => (minute, 100ms)
      :raid(_) => break
    }

    wait(400ms * minute + 100ms - elapsed)
    hold(tab, length)
    elapsed = 400ms * minute + 100ms + length
  }

  wait(1600ms)
  hurry_downstairs(tab)
}

// The first night at midnight, with Biscuit fooled.
pub fn ready_to_raid() -> BrowserTab {
  tab = begin()
  play_until_midnight(tab, playing.solution(:kettle))
  tab
}

pub fn begin_night(number: Int) -> BrowserTab {
  tab = open_tab("/")
  tab.set_frame_rate(10)
  tab.click(css("nav button:nth-of-type({number})"))
  tab.click("Begin the evening")
  tab
}

// The minutes since nine o'clock.
fn minute_shown(tab: BrowserTab) -> Int {
  numbers = clock(tab).replace(":", " ").words().list().filter_map(word => word.to_int())
  (numbers[0] + 3) % 12 * 60 + numbers[1]
}

// Waits until the clock has just reached this minute, going on past the Midnight card if need be.
pub fn wait_until(tab: BrowserTab, minute: Int) {
  while minute_shown(tab) < minute {
    if card_title(tab) == "Midnight" { tab.click("Creep downstairs") }
    expect card_title(tab) == ""
    wait(max(400ms * (minute - minute_shown(tab) - 1), 100ms))
  }
}

// Each press begins just as the clock reaches its minute. A raid is held until its card is up.
pub fn play_moves(tab: BrowserTab, moves: [Move]) {
  for move in moves {
    (minute, length) = match move {
      :feed(minute) => (minute, 1s)
      :peek(minute) => (minute, 100ms)
      :raid(minute) => (minute, 8200ms)
    }

    wait_until(tab, minute)
    hold(tab, length)
  }
}

pub fn look_back_at(tab: BrowserTab, minute: Int) {
  tab.click("Look back")
  tab.type("Minute", "{minute}")
}

// The clock, the first pig's first two figures, and the lettuce.
pub fn readings(tab: BrowserTab) -> List<Text> {
  figures = tab.texts(css(".mind b"))
  [clock(tab), figures[0], figures[1]] + tab.texts(css(".lettuce b"))
}

pub fn visit_lines(tab: BrowserTab) -> List<Text> { tab.texts(css(".visit > *")) }

// The first night, paused at 9:50 after two feeds and a tap.
pub fn paused_after_three_visits() -> BrowserTab {
  tab = begin_night(1)
  play_moves(tab, [:feed(13), :peek(23), :feed(43)])
  wait_until(tab, 50)
  tab.press("escape")
  tab
}

// A night's solution up to this tick, as the browser would keep it.
pub fn kept(level: Level, tick: Int, has_gone_back: Bool = false) -> Text {
  var attempt = Attempt(level.setup(), has_gone_back: has_gone_back)
  for step in playing.attempt_with(level, playing.solution(level)).steps {
    if attempt.night.tick == tick { break }
    attempt.play(step)
  }

  kept_night.write(level, attempt, false)
}
