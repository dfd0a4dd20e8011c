// Quietly to the Fridge: teach the guinea pigs the wrong sound, and then raid the fridge.
import browser
import icons { Icon }
import widgets/tooltips
import ./clock
import ./game
import ./keeper
import ./panels/advice { Coach, FieldNotes }
import ./panels/cards { Cards }
import ./panels/controls { Controls }
import ./panels/look_back { NightStrip, Visits }
import ./panels/minds { Minds }
import ./panels/nights { NightPicker }
import ./panels/timeline { Timeline }
import ./presses
import ./progress
import ./recovery
import ./ruler { Ruler, WindowRuler }
import ./scene/house { House }
import ./shown
import ./speaker
import ./synth { Synth, WebAudio }

with Synth = WebAudio {}, Ruler = WindowRuler {}

// The kept night never takes up room that a win's stars might need.
claim before progress.award { keeper.throw_away called }

task recover { await recovery.recover_from_crash() }

view Page() {
  <main
    class="dark"
    class.looking-back={shown.is_looking_back}
    on.keydown={press_key(event)}
    on.keyup={game.let_go(:key(event.key))}
    on.pointerdown={presses.begin(event)}
    on.pointerup={presses.lift(event)}
    on.pointercancel={presses.lift(event)}
  >
    <header><h1>"Quietly to the Fridge"</h1><MuteButton/><NightPicker/></header>
    <div class="play">
      <div class="stage"><House/></div>
      if shown.is_looking_back { <NightStrip/> } else { <Timeline/> }
      <div class="cards">
        if not shown.is_looking_back { <Cards/> }
      </div>
      <Controls/>
      if shown.is_looking_back { <Visits/> } else { <Coach/> }
    </div>
    <aside><Minds/><FieldNotes/></aside>
    <tooltips.Tooltips/>
  </main>
}

view MuteButton() {
  <button
    class="icon ghost"
    aria-label="Mute"
    aria-pressed={speaker.is_muted}
    data-tip="Mute"
    on.click={speaker.toggle_mute()}
  >
    <Icon name={if speaker.is_muted { icons.volume_x } else { icons.volume_2 }}/>
  </button>
}

// While the clock runs, Space works the fridge wherever the focus is.
fn press_key(event: KeyEvent) {
  if event.key != " " { return }

  // A key that's still down when a card appears mustn't press the card's button.
  if game.can_grab or event.repeat { event.prevent_default() }
  if not event.repeat { game.grab(:key(event.key)) }
}

// A tooltip that's showing keeps Escape from the page's own handlers, so this listens ahead of it.
task hear_escape {
  window.on_keydown(
    event => if event.key == "Escape" and not event.repeat { press_escape() },
    capture: true,
  )
}

// A paused raid can only go on with the button held.
fn press_escape() {
  if shown.is_looking_back {
    shown.stop_looking()
  } else if clock.halt == :paused and not clock.is_raid_paused {
    game.carry_on()
  } else {
    game.pause()
  }
}
