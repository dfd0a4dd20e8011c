// The whole house, cut open like a doll's house.
import ../game
import ../rules/pig { Pig }
import ../rules/time { midnight }
import ./creatures { Cot, GuineaPig, mood_of }
import ./fridge { Fridge, Player }
import ./rooms { Outside, Rooms }

pub view House() {
  live is_open = game.night.held is not none
  live is_won = game.night.stage == :over(:snack)

  <svg
    class="house"
    class.dark-house={game.night.tick >= midnight}
    viewBox="0 0 1100 560"
    role="img"
    aria-label="The house, with the guinea pigs downstairs from the baby"
  >
    <Outside/>
    <Rooms/>
    <rect class="darkness" x="22" y="106" width="1056" height="434"/>
    <Cot baby={game.night.baby}/>
    <Fridge is_open={@is_open} leaves={game.night.leaves_left} has_cake={not @is_won}/>
    <Player is_reaching={@is_open} is_caught={game.night.baby.is_awake()} has_cake={@is_won}/>
    for pig in game.night.pigs key pig.character.name { <Resident pig={pig}/> }
    <rect x="370" y="504" width="470" height="16" rx="5" fill="#4f8f8b"/>
  </svg>
}

view Resident(pig: Pig) {
  live place = pig.character.place()

  <g transform="translate({@place.x} {@place.y})">
    <GuineaPig character={pig.character} mood={mood_of(pig, false)}/>
    if pig.is_squealing() { <text class="wheek" x="-8" y="-62">"WHEEK!"</text> }
  </g>
}
