// A card for each guinea pig, with what it expects of every sound tonight.
import icons { Icon }
import ../game
import ../rules/pig { Pig }
import ../rules/sound { Sound }
import ../scene/creatures { GuineaPig, mood_of }
import ../shown
import ../sound_icon { SoundIcon }
import ./curves { Curves }

pub view Minds() {
  <div class="minds">
    for pig in shown.night.pigs key pig.character.name {
      <Mind pig={pig} sounds={shown.night.sounds()}/>
    }
  </div>
}

view Mind(pig: Pig, sounds: List<Sound>) {
  live threshold = pig.character.threshold

  <section
    class="mind"
    class.squealing={pig.is_squealing()}
    id="mind-{pig.character.name}"
    aria-label={pig.character.label}
  >
    <div class="who">
      <svg viewBox="-68 -52 124 90" aria-hidden="true">
        <GuineaPig character={pig.character} mood={mood_of(pig, false)}/>
      </svg>
      <hgroup>
        <h2>{pig.character.label}</h2>
        <p>"Squeals over {@threshold}"</p>
      </hgroup>
      <span
        class="verdict"
        class.fooled={pig.is_fooled()}
        tabindex="0"
        data-tip="Whether it would keep quiet at the fridge alone"
      >
        if pig.is_fooled() { "Fooled" } else { "Onto you" }
      </span>
    </div>
    if shown.has_ending_card { <Curves pig={pig} sounds={sounds}/> }
    <div class="chart" class.as-legend={shown.has_ending_card} style.--threshold="{@threshold}%">
      for sound in sounds key sound.name { <Belief pig={pig} sound={sound}/> }
      <Combined pig={pig}/>
    </div>
  </section>
}

view Belief(pig: Pig, sound: Sound) {
  live note = if pig.character.can_hear(sound) { "" } else { ", out of earshot" }

  <div class="column sound-{sound.name}" class.ringing={pig.is_hearing(sound)}>
    <div class="well">
      if pig.character.can_hear(sound) {
        <div class="bar" style.height="{pig.expectation(sound)}%"></div>
      }
    </div>
    <p tabindex="0" data-tip="{sound.label}{@note}">
      <span class="name">
        <SoundIcon sound={sound} role="img" aria-label={sound.label}/>
        <span aria-hidden="true">{sound.label}</span>
      </span>
      if pig.character.can_hear(sound) {
        <b>{pig.expectation(sound)}</b>
      } else {
        <Icon class="deaf" name={icons.ear_off} role="img" aria-label="out of earshot"/>
      }
    </p>
  </div>
}

// The sounds that are in its ears, stacked up against its threshold.
view Combined(pig: Pig) {
  <div class="column combined">
    <div class="well">
      for sound in Sound.all key sound.name {
        if pig.is_hearing(sound) {
          <div class="bar sound-{sound.name}" style.height="{pig.expectation(sound)}%"></div>
        }
      }
    </div>
    <p><span>"Now"</span><b>{pig.excitement()}</b></p>
  </div>
}
