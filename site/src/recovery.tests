// A browser that's killed keeps IndexedDB, but localStorage goes back to how it was a while before.
// These tests turn it back by hand, and test/killed.mjs kills a real browser.
import random
import test_tabs { BrowserTab, css, open_blank_tab, open_tab, wait }
import ./helpers {
  NoLayout, Silence, card_title, hold, kept, night_button, night_card_and_time, raid, readings,
}
import ./ruler { Ruler }
import ./rules/levels { Level }
import ./rules/playing { solution }
import ./synth { Synth }

with test_tabs, Synth = Silence {}, Ruler = NoLayout {}

// All that's in localStorage at one moment.
type Snapshot = List<(Text, Text?)>

fn snapshot(tab: BrowserTab) -> Snapshot {
  tab.stored_keys(:local).map(key => (key, tab.stored(:local, key)))
}

fn crash(tab: BrowserTab, on_disk: Snapshot) -> BrowserTab {
  tab.close()
  reopened = open_blank_tab()
  for key in reopened.stored_keys(:local) { reopened.store(:local, key, none) }
  for _, (key, text) in on_disk { reopened.store(:local, key, text) }
  reopened.visit("/")
  reopened.set_frame_rate(10)
  wait(100ms)
  reopened
}

// Takes up a raid that's two ticks short of three stars.
fn open_last_moment(tab: BrowserTab, level: Level, has_gone_back: Bool) {
  raid = solution(level).last() else panic("it ends with a raid")
  tick = raid.start() + raid.length() - 2
  tab.store(:local, "night", kept(level, tick, has_gone_back: has_gone_back))
  tab.reload()
}

fn night_buttons(tab: BrowserTab) -> List<Text> {
  List.filled_by(Level.all.size, i => tab.name_of(night_button(i + 1)))
}

type Outcome = win | loss | giving_up | pause

test "whatever a crash turns back, it takes no star, and brings back no night that's over" {
  set_time_limit(120s)
  outcomes = [Outcome.win, each(Outcome.all), each(Outcome.all)]
  var rng = random.new(Int(outcomes[1]) * 4 + Int(outcomes[2]))
  var tab = open_tab("/")
  tab.set_frame_rate(10)

  // Each moment's snapshot, and the night in it if it's still in play.
  var moments: List<(Snapshot, List<Text>?)> = [(snapshot(tab), none)]
  for outcome in outcomes {
    open_last_moment(tab, Level.all[rng.below(2)], rng.below(2) == 0)
    moments.push((snapshot(tab), night_card_and_time(tab)))
    match outcome {
      :win => hold(tab, 500ms)
      :loss => tab.press("space")
      :giving_up => tab.click(css("[aria-current=step]"))
      :pause => continue
    }

    wait(100ms)
    for edit earlier in moments { earlier.1 = none }
    moments.push((snapshot(tab), none))
  }

  buttons = night_buttons(tab)
  unwon = Level.all[buttons.find_where(name => name.ends_with("0 stars")) else 0]
  briefing = ["{unwon.number()}", "Night {unwon.number()}: {unwon.title}", "9:00 pm"]
  for _, (on_disk, in_play) in reverse moments {
    tab = crash(tab, on_disk)
    expect night_buttons(tab) == buttons and night_card_and_time(tab) == (in_play else briefing)
  }

  // The crash doesn't count against the next night that's played.
  tab.click(buttons[5])
  tab.click("Begin the evening")
  tab.reload()
  wait(100ms)
  expect night_buttons(tab) == buttons and night_card_and_time(tab) == ["6", "Paused", "9:00 pm"]
}

test "a won night stays gone even if the next had been begun before the crash" {
  var tab = open_tab("/")
  open_last_moment(tab, :kettle, false)
  on_disk = snapshot(tab)
  raid(tab)
  tab.click("Next night")
  tab.click("Begin the evening")
  wait(1s)
  tab = crash(tab, on_disk)
  expect night_card_and_time(tab) == ["2", "Night 2: The Cuckoo", "9:00 pm"]
}

// This is just what the page saved before it made any backups.
test "stars, a mark and a night from before are all still there" {
  tab = open_blank_tab()
  tab.store(:local, "progress", `{"stars":{"cuckoo":2},"unmarked":[]}`)
  tab.store(
    :local,
    "night",
    `{"level":"kettle","steps":[{"ticks":104},"open",{"ticks":20},"shut",{"ticks":60},"open",`
      + `{"ticks":2},"shut",{"ticks":158},"open",{"ticks":20},"shut",{"ticks":36}],`
      + `"has_gone_back":false,"has_midnight_card":false}`,
  )
  for _ in 0..2 {
    tab.visit("/")
    wait(1s)
    expect card_title(tab) == "Paused" and readings(tab) == ["9:50 pm", "76", "64", "4 of 6"]
    expect tab.is_visible("Night 2: The Cuckoo, 2 stars, in one go")
  }
}

test "the backups that players already have are still read" {
  first = open_tab("/")
  first.store_file("thrown_away", "7".bytes)
  first.store_file("wins/kettle-3-true", `{"level":"kettle","stars":3,"is_one_go":true}`.bytes)
  tab = crash(first, [("night", kept(:kettle, 400)), ("thrown_away", "6")])
  expect card_title(tab) == "Night 2: The Cuckoo" and tab.stored(:local, "thrown_away") == "7"
  expect tab.is_visible("Night 1: The Kettle, 3 stars, in one go")
}
