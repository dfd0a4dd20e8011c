// A button for each night, with its best result.
import icons { Icon }
import ../game
import ../present
import ../progress
import ../rules/levels { Level, Star }

pub view NightPicker() {
  <nav aria-label="Nights">
    for level in Level.all key level.name {
      best = progress.best_stars(level)
      mark = if progress.has_mark(level) { ", in one go" } else { "" }
      <button
        class="plain"
        aria-label="Night {level.number()}: {level.title}, {best.with_noun("star", "stars")}{mark}"
        aria-current={if level == present.level { "step" } else { "false" }}
        data-tip="{level.title}{mark}"
        on.click={game.choose(level)}
      >
        <b>"{level.number()}"</b>
        <span class="pips">
          for i in 0..Star.all.size { <span class.lit={i < best}>"★"</span> }
        </span>
        if progress.has_mark(level) { <Icon class="mark" name={icons.zap}/> }
      </button>
    }
  </nav>
}
