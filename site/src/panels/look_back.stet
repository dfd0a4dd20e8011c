// The night so far, on which to pick a minute or a visit.
import icons { Icon }
import ../game
import ../present
import ../presses
import ../progress
import ../rules/story
import ../rules/time { EveningMinute, clock_face, latest_minute, ticks_per_hour, ticks_per_minute }
import ../rules/visits { Kind, Visit, visits_in }
import ../shown
import ../sound_icon { SoundIcon }
import ./timeline { SoundKey, TimeOfNight }

// The strip runs on to the next ten minutes, which leaves room for a marker at the present.
const ticks_per_notch = 10 * ticks_per_minute

pub view NightStrip() {
  live last_tick = present.attempt.night.tick
  live latest = latest_minute(@last_tick)
  live minute = shown.picked else @latest
  live end = (@last_tick / ticks_per_notch + 1) * ticks_per_notch

  task show_last_visit { follow(@minute) }

  <section class="look-back" aria-label="Looking back">
    <TimeOfNight/>
    <p class="hint" role="status">{hint(@minute)}</p>
    <button
      class="icon"
      aria-label="A minute earlier"
      aria-disabled={@minute == 0}
      on.click={if @minute > 0 { slide_to(@minute - 1) }}
    >
      <Icon name={icons.chevron_left}/>
    </button>
    <button
      class="icon"
      aria-label="A minute later"
      aria-disabled={@minute == @latest}
      on.click={if @minute < @latest { slide_to(@minute + 1) }}
    >
      <Icon name={icons.chevron_right}/>
    </button>
    <div class="night-strip">
      <div class="lanes">
        for hour in 0..@end by ticks_per_hour {
          <span class="hour" style.left="{share(hour, @end)}%">{clock_face(hour)}</span>
        }
        <Noises end={@end}/>
        <VisitMarkers end={@end}/>
        <div class="later" style.left="{share(shown.night.tick, @end)}%"></div>
        <input
          type="range"
          aria-label="Minute"
          aria-valuetext={clock_face(@minute * ticks_per_minute)}
          autofocus
          min="0"
          max={@latest}
          style.--reach="{share(@latest * ticks_per_minute, @end)}%"
          value={@minute}
          on.touchstart={if presses.is_stray() { event.prevent_default() }}
          on.input={slide_to(value)}
        />
      </div>
    </div>
    <SoundKey/>
  </section>
}

// The slider stays on a minute when the fridge was open, or the arrow keys could never get past it.
fn hint(minute: EveningMinute) -> Text {
  tick = minute * ticks_per_minute
  if shown.night.tick != tick { return "The fridge was open at {clock_face(tick)}." }
  if shown.night.is_over() { return "The baby has just woken. Pick an earlier minute." }
  if minute == 0 { return "Playing from here is a fresh try." }
  if present.attempt.has_gone_back or progress.has_mark(present.level) {
    return "Pick a minute, or a visit."
  }

  "Pick a minute. If you play on, it’s not “in one go”."
}

// Neighbors go on alternate rows, so that one never hides the next.
view Noises(end: Int) {
  live noises = present.attempt.diary.filter_map(entry => match entry.event {
    :noise(sound) if sound != :fridge => (entry.tick, sound)
    else => none
  })

  <ol aria-label="The noises so far">
    for i, (tick, sound) in @noises key i {
      <li
        class="noise sound-{sound.name}"
        class.lower={i % 2 == 1}
        style.left="{share(tick, end)}%"
        aria-label="{sound.label} at {clock_face(tick)}"
      >
        <SoundIcon sound={sound}/>
      </li>
    }
  </ol>
}

// These are shortcuts for a pointer. The keyboard and a screen reader have the list of visits.
view VisitMarkers(end: Int) {
  <div aria-hidden="true">
    for i, visit in visits_in(present.attempt.diary) key i {
      <button
        class="plain visit-marker kind-{visit.kind().name}"
        tabindex="-1"
        aria-label="Visit at {clock_face(visit.tick)}"
        style.left="{share(visit.tick, end)}%"
        on.click={
          shown.pick(visit.run_up())
          Window.scroll_into_view("visit-{i}")
          Window.focus("visit-{i}")
        }
      >
        <Icon name={drawing(visit.kind())}/>
      </button>
    }
  </div>
}

pub view Visits() {
  live all = visits_in(present.attempt.diary)
  live is_sinking_in =
    not present.is_over and present.attempt.night.pigs.any(pig => pig.is_hearing(:fridge))

  if @all.is_empty() {
    <p class="no-visits">"You haven’t been to the fridge."</p>
  } else {
    <ol class="visits" aria-label="Visits to the fridge">
      for i, visit in @all key i {
        <li>
          <VisitCard
            id="visit-{i}"
            visit={visit}
            is_sinking_in={@is_sinking_in and i == @all.size - 1}
          />
        </li>
      }
    </ol>
  }
}

view VisitCard(visit: Visit, is_sinking_in: Bool, ...button) {
  <button
    class="plain visit kind-{visit.kind().name}"
    class.picked={shown.picked == visit.run_up()}
    on.click={shown.pick(visit.run_up())}
    ...
  >
    <b>
      <Icon name={drawing(visit.kind())}/>
      "{clock_face(visit.tick)} · {visit.kind().label} · {visit.leaves.with_noun("leaf", "leaves")}"
    </b>
    for line in story.teachings(visit) { <span>{line}</span> }
    if visit.lessons.is_empty() {
      <span>
        if is_sinking_in { "Taught nothing yet" } else { "Taught nothing" }
      </span>
    }
  </button>
}

fn slide_to(minute: EveningMinute) {
  shown.pick(minute)
  follow(minute)
}

// Scrolls the list to the visit that comes next, or else to the last one.
fn follow(minute: EveningMinute) {
  all = visits_in(present.attempt.diary)
  if all.is_empty() { return }
  next = all.find_where(visit => visit.tick >= minute * ticks_per_minute) else (all.size - 1)
  Window.scroll_into_view("visit-{next}")
}

fn drawing(kind: Kind) -> icons.Drawing {
  match kind {
    :feed => icons.leafy_green
    :empty => icons.refrigerator
    :raid => icons.cake_slice
  }
}

fn share(tick: Int, end: Int) -> F64 { F64(tick) * 100.0 / F64(end) }
