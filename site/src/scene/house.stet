// The whole house, cut open like a doll's house.
import ../game
import ../rules/time { midnight }
import ../shown
import ./creatures { Cot }
import ./fridge { Fridge, Player }
import ./noises { NoiseMakers, Ripples }
import ./residents { Resident }
import ./rooms { Outside, Rooms }

pub view House() {
  live is_open = shown.night.held is not none
  live is_won = shown.night.stage == :over(:snack)

  <svg
    class="house"
    class.dark-house={shown.night.tick >= midnight}
    viewBox="0 0 1100 560"
    role="img"
    aria-label="The house, with the guinea pigs downstairs from the baby"
  >
    <Outside/>
    <Rooms/>
    <NoiseMakers/>
    <rect class="darkness" x="22" y="106" width="1056" height="434"/>
    <Cot baby={shown.night.baby}/>
    <Fridge is_open={@is_open} leaves={shown.night.leaves_left} has_cake={not @is_won}/>
    <Player is_reaching={@is_open} is_caught={shown.night.baby.is_awake()} has_cake={@is_won}/>
    <Ripples/>
    for pig in shown.night.pigs key pig.character.name { <Resident pig={pig}/> }
    <rect x="370" y="504" width="470" height="16" rx="5" fill="#4f8f8b"/>
  </svg>
}
