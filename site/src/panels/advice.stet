// The words that explain the game.
import ../clock
import ../game
import ../present
import ../rules/coach { advise }
import ../shown

// The first night is talked through. After that, the player is on their own.
pub view Coach() {
  live advice = if clock.is_running and not clock.is_hurrying { advise(shown.night) } else { none }

  if present.level == :kettle {
    <p class="coach" class.urgent={@advice is some(:feed | :let_go | :peek | :raid)} role="status">
      if @advice is some(advice) { {advice.text} }
    </p>
  }
}

pub view FieldNotes() {
  <section class="field-notes">
    <h2>"How a guinea pig thinks"</h2>
    <ul>
      <li>
        <b>"Hold to feed."</b>
        " A leaf strengthens every sound that’s still in its ears, the fridge included."
      </li>
      <li><b>"Tap to disappoint."</b> " A sound that fades with no leaf gets weaker."</li>
      <li>
        <b>"It never gives up hope."</b>
        " Its bars always total 100 or more, so the fridge can only fall once something else has risen."
      </li>
      <li>
        <b>"Sounds add up."</b> " It squeals when those it’s hearing now pass its dashed line."
      </li>
      <li>
        <b>"Mind the moons."</b> " A noise with a moon on the timeline goes on after midnight."
      </li>
    </ul>
    <p class="wide-only">
      <kbd>"Space"</kbd> " works the fridge. " <kbd>"Esc"</kbd> " pauses, and carries on."
    </p>
  </section>
}
