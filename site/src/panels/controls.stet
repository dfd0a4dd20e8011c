// The one button, and the two things that it spends: lettuce and the baby's sleep.
import icons { Icon }
import ../aims { Use }
import ../clock
import ../game
import ../presses
import ../rules/baby { Baby, restless_unrest }
import ../rules/night { Night, raid_ticks, toss_ticks }
import ../rules/time { EveningMinute, midnight }
import ../shown

pub view Controls() {
  <div class="controls">
    <Lettuce left={shown.night.leaves_left} bought={shown.night.leaves_bought}/>
    if shown.picked is some(minute) { <LookBackButtons minute={minute}/> } else { <HoldButton/> }
    <BabyMeter baby={shown.night.baby}/>
  </div>
}

view LookBackButtons(minute: EveningMinute) {
  <div class="choices">
    <button class="go" disabled={shown.night.is_over()} on.click={game.play_from(minute)}>
      "Play from here"
    </button>
    <button on.click={shown.stop_looking()}>"Never mind"</button>
  </div>
}

// The empty on.pointermove has Stet follow the pointer beyond the button's edges, so that a mouse
// that slides off is still holding it, and is heard when it lets go.
view HoldButton() {
  <button
    id="hold"
    class="hold plain"
    class.held={shown.night.held is not none}
    aria-label="Hold to open the fridge"
    data-use={hold_button_use().name}
    aria-disabled={not game.can_grab}
    autofocus={game.can_grab}
    style.--filled="{hold_percent(shown.night)}%"
    on.pointerdown={
      presses.begin(event)
      if event.button == 0 and not presses.is_stray() { game.grab(:pointer(event.id)) }
    }
    on.pointermove={}
    on.pointerup={game.let_go(:pointer(event.id))}
    on.pointercancel={game.lose_grip(:pointer(event.id))}
    on.keydown.enter={if not event.repeat { game.grab(:key(event.key)) }}
    on.contextmenu.prevent={}
  >
    <strong>
      if shown.night.tick < midnight { "Open the fridge" } else { "Raid the fridge" }
    </strong>
    <small>{hold_caption(shown.night)}</small>
  </button>
}

// After midnight there's only one press left to make.
fn hold_button_use() -> Use {
  if clock.is_evening_running { return :tapped_in_play }
  if shown.night.tick <= midnight { :tapped_freely } else { :ordinary }
}

// How far the hold has come toward a toss, or toward the end of the raid.
fn hold_percent(night: Night) -> Int {
  held = night.held else return 0
  min(held * 100 / if night.stage == :evening { toss_ticks } else { raid_ticks }, 100)
}

fn hold_caption(night: Night) -> Str {
  match night.stage {
    :evening if night.leaves_left == 0 => "No lettuce left to toss"
    :evening => "Tap to peek, hold to feed"
    :lurking => "Hold for six silent seconds"
    :raiding => "Don’t let go…"
    :over(_) => "The night is over"
  }
}

view Lettuce(left: Int, bought: Int) {
  <div class="gauge lettuce">
    <p><span>"Lettuce"</span><b>"{left} of {bought}"</b></p>
    <div class="leaves" aria-hidden="true">
      for i in 0..bought {
        <span class.gone={i >= left}><Icon name={icons.leafy_green}/></span>
      }
    </div>
  </div>
}

view BabyMeter(baby: Baby) {
  <div class="gauge baby" class.restless={baby.is_restless()}>
    <p><span>"Baby"</span><b>{sleep_words(baby)}</b></p>
    <div
      class="track"
      role="meter"
      aria-label="How near the baby is to waking"
      aria-valuenow={baby.unrest()}
      style.--notch="{restless_unrest}%"
    >
      <div class="fill" style.width="{baby.unrest()}%"></div>
    </div>
  </div>
}

fn sleep_words(baby: Baby) -> Str {
  if baby.is_awake() { return "Awake!" }
  if baby.is_restless() { return "Restless" }
  if baby.unrest() > 0 { "Stirring" } else { "Fast asleep" }
}
