// The fridge, and the player who stands at it.

pub view Fridge(is_open: Bool, leaves: Int, has_cake: Bool) {
  <g class="fridge" class.open={is_open}>
    <path class="glow" d="M222 352L120 400V518H400L306 352z"/>
    <rect x="216" y="342" width="94" height="176" rx="12" fill="#8fb9c4"/>
    <rect x="223" y="350" width="80" height="158" rx="7" fill="#f4fdff"/>
    <path d="M223 400h80M223 450h80" stroke="#b5d7df" stroke-width="4"/>
    if has_cake { <g transform="translate(263 398)"><Cake/></g> }
    <path fill="#dfe9f5" d="M236 410h8v7l4 6v25h-16v-25l4 -6z"/>
    <path fill="#f7cd4f" d="M258 448v-14l34 -8v22z"/>
    for i in 0..leaves {
      <circle class="stock" cx={237 + i % 5 * 13} cy={497 - i / 5 * 13} r="9"/>
    }
    <g class="door">
      <rect class="enamel" x="216" y="342" width="94" height="176" rx="12"/>
      <path d="M216 402h94" stroke="#8fb9c4" stroke-width="3"/>
      <path d="M229 366v22M229 416v34" stroke="#5f8794" stroke-width="5" stroke-linecap="round"/>
      <rect x="258" y="420" width="32" height="36" fill="#fffaf0" transform="rotate(6 274 438)"/>
      <ellipse cx="273" cy="441" rx="10" ry="7" fill="#e8a55c"/>
      <circle cx="276" cy="421" r="4" fill="#e2606b"/>
    </g>
  </g>
}

// A slice of cake stands on the origin.
view Cake() {
  <path fill="#8a4f3a" d="M-20 0v-20l40 -6v26z"/>
  <path stroke="#fff0dc" stroke-width="3" d="M-20 -9l40 -3"/>
  <path stroke="#f7a8bd" stroke-width="6" stroke-linecap="round" d="M-19 -21l38 -6"/>
  <circle cx="8" cy="-33" r="5" fill="#d8384c"/>
}

pub view Player(is_reaching: Bool, is_caught: Bool, has_cake: Bool) {
  <g class="player" class.reaching={is_reaching} transform="translate(176 518)">
    <path d="M-9 -62V-8M9 -62V-8" stroke="#6f86d6" stroke-width="16"/>
    <path fill="#f7a8bd" d="M-19 0q-2 -13 12 -12q11 1 12 12zM1 0q-2 -13 12 -12q13 1 14 12z"/>
    <g class="torso">
      <rect x="-21" y="-124" width="42" height="70" rx="16" fill="#8499e6"/>
      <path
        d="M-10 -120v63M1 -122v66M12 -120v63"
        stroke="#e9edff"
        stroke-opacity=".5"
        stroke-width="3"
      />
      <circle cx="3" cy="-142" r="21" fill="#e9b48f"/>
      <path fill="#e2606b" d="M-19 -146C-26 -150 -30 -142 -32 -132C-44 -168 12 -184 23 -152z"/>
      <path d="M-18 -146L23 -153" stroke="#fff3df" stroke-width="7" stroke-linecap="round"/>
      <circle cx="-32" cy="-129" r="6" fill="#fff3df"/>
      <circle cx="7" cy="-140" r={if is_caught { 3.6 } else { 2.3 }} fill="#241a24"/>
      <circle cx="18" cy="-141" r={if is_caught { 3.6 } else { 2.3 }} fill="#241a24"/>
      <path class="mouth" d={if is_caught { "M8 -128l3 -2l3 2l3 -2" } else { "M8 -131q4 4 9 -1" }}/>
      <g class="arm">
        <path d="M4 -110V-74" stroke="#6f86d6" stroke-width="13" stroke-linecap="round"/>
        <circle cx="4" cy="-67" r="7" fill="#e9b48f"/>
      </g>
      if has_cake { <g class="prize" transform="translate(46 -122)"><Cake/></g> }
    </g>
  </g>
}
