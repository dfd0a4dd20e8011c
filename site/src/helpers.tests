// What the page's tests share: fakes, lengths of time, and ways to open, play and read the page.
import test_tabs { BrowserTab, css, open_blank_tab, open_tab, wait }
import ./aims { Control }
import ./ruler { Ruler }
import ./rules/attempt { Attempt }
import ./rules/kept_night
import ./rules/levels { Level }
import ./rules/playing { Move, attempt_with, lessons, solution }
import ./synth { Synth, Tone }

pub data Silence {}

pub Silence is Synth {
  fn switch_on(self) {}
  fn play(self, _tone: Tone) {}
}

// With nothing measured, no press is stray, and a test needn't move to Chromium.
pub data NoLayout {}

pub NoLayout is Ruler {
  fn controls(self) -> List<Control> { [] }
}

pub const hold_button = "Hold to open the fridge"

// These times are written out, and not taken from the code, so that the tests check its pace.
pub const tick_time = 50ms
pub const minute_time = 400ms
pub const hour_time = minute_time * 60
pub const evening_time = hour_time * 3

// The first night's kettle has just boiled, at 9:12, this long after the evening begins.
pub const first_kettle_time = minute_time * 12 + minute_time / 2

// The page's clock can be two frames behind a test's.
pub const two_frames = 200ms

// A hold that's this long wins a silent raid.
pub const raid_time = 6s + two_frames

// An ending's card is up this long after the night is over.
pub const ending_time = 1800ms + two_frames

// The evening goes twelve times as fast, and these frames are a quarter of a second each.
const hurried_evening_time = evening_time / 12 + 500ms

// A width and a height.
pub type WindowSize = (Int, Int)

pub fn open_window(size: WindowSize, has_touch: Bool = false, night: Str? = none) -> BrowserTab {
  tab = open_blank_tab()
  if has_touch { tab.add_touch_screen() }
  tab.resize(size.0, size.1)
  if night is not none { tab.store(:local, "night", night) }
  tab.visit("/")
  tab
}

pub fn night_button(number: Int) -> Text { css("nav button:nth-of-type({number})") }

// Fewer frames make a quicker test. One that times a press to the tick asks for more.
pub fn begin_night(number: Int, frame_rate: Int = 10) -> BrowserTab {
  tab = open_tab("/")
  tab.set_frame_rate(frame_rate)
  tab.click(night_button(number))
  tab.click("Begin the evening")
  tab
}

// A night just past the Midnight card, after its solution's evening.
pub fn ready_to_raid(number: Int) -> BrowserTab {
  tab = begin_night(number)
  play_moves(tab, lessons(Level.all[number - 1]))
  hurry_downstairs(tab)
  tab
}

// The first night, paused at 9:50 after two feeds and a tap.
pub fn paused_after_three_visits() -> BrowserTab {
  tab = begin_night(1)
  play_moves(tab, [:feed(13), :peek(23), :feed(43)])
  wait_until(tab, 50)
  tab.press("escape")
  tab
}

// A night's solution up to this tick, as the browser would keep it.
pub fn kept(level: Level, tick: Int, has_gone_back: Bool = false) -> Text {
  var attempt = Attempt(level.setup(), has_gone_back: has_gone_back)
  for step in attempt_with(level, solution(level)).steps {
    if attempt.night.tick == tick { break }
    attempt.play(step)
  }

  kept_night.write(level, attempt, false)
}

pub fn hold(tab: BrowserTab, time: Duration) {
  tab.key_down("space")
  wait(time)
  tab.key_up("space")
}

// Holds the button until the ending's card is up, however the raid goes.
pub fn raid(tab: BrowserTab) { hold(tab, raid_time + ending_time) }

// Each press begins just as the clock reaches its minute.
pub fn play_moves(tab: BrowserTab, moves: [Move]) {
  for move in moves {
    wait_until(tab, move.minute())
    if move is :raid(_) { raid(tab) } else { hold(tab, tick_time * move.length()) }
  }
}

// Waits until the clock has just reached this minute, going on past the Midnight card if need be.
pub fn wait_until(tab: BrowserTab, minute: Int) {
  loop {
    minutes_left = minute - minute_shown(tab)
    if minutes_left <= 0 { return }
    if card_title(tab) != "" {
      tab.click("Creep downstairs")
      expect card_title(tab) == ""
    }

    // The last minute goes by a frame at a time, so as not to overshoot.
    wait(max(minute_time * (minutes_left - 1), 100ms))
  }
}

pub fn hurry_to_midnight(tab: BrowserTab) {
  tab.click("Hurry to midnight")
  tab.set_frame_rate(4)
  wait(hurried_evening_time)
  tab.set_frame_rate(10)
}

pub fn hurry_downstairs(tab: BrowserTab) {
  hurry_to_midnight(tab)
  tab.click("Creep downstairs")
}

pub fn look_back_at(tab: BrowserTab, minute: Int) {
  tab.click("Look back")
  tab.type("Minute", "{minute}")
}

pub fn card_title(tab: BrowserTab) -> Text { tab.texts(css(".note h2")).join("") }

// The small words on the big button.
pub fn caption(tab: BrowserTab) -> Text { tab.texts(css("#hold small")).join("") }

pub fn time_shown(tab: BrowserTab) -> Text { tab.texts(css(".clock")).join("") }

// The minutes since nine o'clock.
fn minute_shown(tab: BrowserTab) -> Int {
  numbers = time_shown(tab).replace(":", " ").words().list().filter_map(word => word.to_int())
  (numbers[0] + 3) % 12 * 60 + numbers[1]
}

pub fn is_open(tab: BrowserTab) -> Bool { tab.count(css(".fridge.open")) == 1 }

pub fn night_card_and_time(tab: BrowserTab) -> List<Text> {
  tab.texts(css("[aria-current=step] b")) + [card_title(tab), time_shown(tab)]
}

// The clock, the first pig's first two figures, and the lettuce.
pub fn readings(tab: BrowserTab) -> List<Text> {
  figures = tab.texts(css(".mind b"))
  [time_shown(tab), figures[0], figures[1]] + tab.texts(css(".lettuce b"))
}

pub fn visit_lines(tab: BrowserTab) -> List<Text> { tab.texts(css(".visit > *")) }
