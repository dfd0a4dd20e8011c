// The cards that come up while the clock is stopped.
import icons { Icon }
import ../aims { rest_ms }
import ../clock
import ../game
import ../present
import ../rules/levels { Star, stars, tip }
import ../rules/night { Ending }
import ../rules/story
import ../rules/time { midnight_minute }
import ../shown

pub view Cards() {
  if shown.night.stage is :over(ending) {
    if shown.has_ending_card { <EndingCard ending={ending}/> }
  } else if clock.halt is some(halt) {
    match halt {
      :briefing => <BriefingCard key={present.level.name}/>
      :paused => <PauseCard/>
      :midnight => <MidnightCard/>
    }
  }
}

view Card(title: Str, children: view()) {
  <section class="note" role="dialog" aria-label={title}>
    <h2>{title}</h2>
    children()
  </section>
}

// In a paused raid, Space would otherwise take hold of the door, and lose the raid as it came up.
view LookBackButton() {
  <button on.keydown.space={event.stop_propagation()} on.click={shown.look_back()}>
    "Look back"
  </button>
}

view BriefingCard() {
  <Card title="Night {present.level.number()}: {present.level.title}">
    <p>{present.level.briefing()}</p>
    <footer>
      <button class="go" autofocus on.click={game.carry_on()}>"Begin the evening"</button>
    </footer>
  </Card>
}

view PauseCard() {
  <Card title="Paused">
    if clock.is_raid_paused {
      <p>"You’re frozen with one arm in the fridge. Hold the button again to carry on."</p>
      <footer><LookBackButton/></footer>
    } else {
      <p>"The whole house holds its breath."</p>
      <footer>
        <button class="go" autofocus on.click={game.carry_on()}>"Carry on"</button>
        <LookBackButton/>
        <button on.click={game.choose(present.level)}>"Start over"</button>
      </footer>
    }
  </Card>
}

// This card interrupts someone who may be tapping a key, and a tap that got past it would use up
// the raid. So Space never dismisses it, and Enter does only after the rest that a finger needs.
view MidnightCard() {
  var enter_taps = 0
  var takes_enter = false

  task wait_out_taps {
    restart on @enter_taps

    @takes_enter = false
    await sleep(Duration.from_ms(rest_ms))
    @takes_enter = true
  }

  <Card title="Midnight">
    <p>
      "You get one raid, any time before one o’clock. Hold the fridge open for six seconds, with no lettuce and not a single squeal. The dashed box on the timeline shows what your raid would run into."
    </p>
    <footer>
      <button
        class="go"
        autofocus
        aria-label="Creep downstairs"
        on.keydown.space.prevent={}
        on.keyup.space.prevent={}
        on.keydown.enter={if not @takes_enter { event.prevent_default() }}
        on.keyup.enter={@enter_taps += 1}
        on.click={game.carry_on()}
      >
        "Creep downstairs" <kbd class="wide-only">"Enter"</kbd>
      </button>
      <LookBackButton/>
    </footer>
  </Card>
}

view EndingCard(ending: Ending) {
  live next = if ending == :snack { present.level.next() } else { none }
  live lost_from = if ending == :snack { none } else { present.attempt.at_midnight() }

  <Card title={story.headline(ending)}>
    <p>{story.account(shown.night, ending)}</p>
    if ending == :snack { <Stars earned={stars(shown.night)}/> }
    if ending == :snack and not present.attempt.has_gone_back {
      <p class="one-go"><Icon name={icons.zap}/>"In one go"</p>
    }
    if @lost_from is some(night) { <p class="hindsight">{story.post_mortem(night)}</p> }
    if ending is :squealed | :baby_woke { <p class="tip"><b>"Tip: "</b> {tip(present.level)}</p> }
    <footer>
      if @next is some(level) {
        <button class="go" autofocus on.click={game.choose(level)}>"Next night"</button>
        <button on.click={game.choose(present.level)}>"Play it again"</button>
      } else {
        <button class="go" autofocus on.click={game.choose(present.level)}>
          if ending == :snack { "Play it again" } else { "Try again" }
        </button>
      }
      // A baby that woke on the stroke of midnight leaves no midnight to go back to.
      if @lost_from?.stage == :lurking {
        <button on.click={game.play_from(midnight_minute)}>"Back to midnight"</button>
      }
      <LookBackButton/>
    </footer>
  </Card>
}

view Stars(earned: List<Star>) {
  <ul class="stars">
    for star in Star.all key star.name {
      <li class.earned={earned.has(star)}>
        // An icon is hidden from screen readers unless it says otherwise.
        <Icon
          name={icons.star}
          role="img"
          aria-hidden="false"
          aria-label={if earned.has(star) { "Earned:" } else { "Missed:" }}
        />
        {star.label}
      </li>
    }
  </ul>
}
