// Quietly to the Fridge: teach the guinea pigs the wrong sound, and then raid the fridge.
import widgets/tooltips
import ./game
import ./panels/controls { Controls }
import ./panels/minds { Minds }
import ./panels/timeline { Timeline }
import ./scene/house { House }

view Page() {
  <main
    class="dark"
    on.keydown={
      if event.key != " " { return }
      event.prevent_default()
      if not event.repeat { game.grab(:key(event.key)) }
    }
    on.keyup={game.let_go(:key(event.key))}
  >
    <header><h1>"Quietly to the Fridge"</h1></header>
    <div class="play">
      <div class="stage"><House/></div>
      <Timeline/>
      <Controls/>
    </div>
    <aside><Minds/></aside>
    <tooltips.Tooltips/>
  </main>
}
