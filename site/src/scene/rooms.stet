// The parts of the house that never move.

pub view Outside() {
  <g class="outside">
    for i in 0..26 {
      <circle
        class="star"
        cx={(i * 397 + 30) % 1100}
        cy={(i * i * 13 + 7) % 96}
        r={if i % 3 == 0 { 1.8 } else { 1.1 }}
      />
    }
    <path fill="#fdf0c2" d="M1062 14a24 24 0 1 0 22 36a20 20 0 0 1 -22 -36z"/>
    <rect x="0" y="536" width="1100" height="24" rx="12" fill="#22384a"/>
    <path fill="#5b3446" d="M790 14h50v50h-50z"/>
    <rect x="783" y="8" width="64" height="12" rx="3" fill="#744258"/>
    <path fill="#744258" d="M6 110L112 42H988L1094 110z"/>
    <path class="tiles" d="M85 60H1015M58 77H1042M32 94H1068"/>
    <rect x="22" y="106" width="1056" height="434" rx="4" fill="#2a2140"/>
  </g>
}

pub view Rooms() {
  <defs>
    <pattern id="tiling" width="26" height="26" patternUnits="userSpaceOnUse">
      <path d="M0 0H26M0 0V26" stroke="#fff" stroke-opacity=".1" stroke-width="2"/>
    </pattern>
    <pattern id="stripes" width="36" height="10" patternUnits="userSpaceOnUse">
      <rect width="14" height="10" fill="#fff" fill-opacity=".04"/>
    </pattern>
    <pattern id="dots" width="38" height="38" patternUnits="userSpaceOnUse">
      <circle cx="9" cy="9" r="2.5" fill="#fff" fill-opacity=".09"/>
      <circle cx="28" cy="28" r="2.5" fill="#fff" fill-opacity=".09"/>
    </pattern>
    <radialGradient id="lamplight">
      <stop offset="0" stop-color="#ffd68a" stop-opacity=".5"/>
      <stop offset="1" stop-color="#ffd68a" stop-opacity="0"/>
    </radialGradient>
  </defs>
  <Bathroom/>
  <Nursery/>
  <Landing/>
  <Kitchen/>
  <LivingRoom/>
  <Hall/>
  <path fill="#8a5f48" d="M32 254H1068v8H32zM32 518H1068v12H32z"/>
}

view Bathroom() {
  <rect x="32" y="116" width="318" height="146" fill="#33566b"/>
  <rect x="32" y="116" width="318" height="146" fill="url(#tiling)"/>
  <circle cx="82" cy="206" r="11" fill="#fff" opacity=".7"/>
  <circle cx="99" cy="203" r="14" fill="#fff" opacity=".8"/>
  <path fill="#f7cd4f" d="M118 200a8 8 0 1 1 13 0q8 2 13 -3q1 15 -14 15t-12 -12z"/>
  <path fill="#ee7f42" d="M117 191l-7 3l7 3z"/>
  <path
    fill="#cfdae6"
    d="M54 214H166q0 34 -24 34H78q-24 0 -24 -34zM72 246h9v9h-11zM139 246h9l2 9h-11z"
  />
  <rect x="48" y="208" width="124" height="9" rx="4.5" fill="#eef3f8"/>
  <ellipse cx="298" cy="163" rx="21" ry="26" fill="#86adc2" stroke="#c9a56b" stroke-width="4"/>
  <path fill="#cfdae6" d="M270 208h56q-2 18 -20 19v27h-16v-27q-18 -1 -20 -19z"/>
}

view Nursery() {
  <rect x="360" y="116" width="380" height="146" fill="#433f7a"/>
  <rect x="360" y="116" width="380" height="146" fill="url(#dots)"/>
  <Pane x={384} y={136}/>
  <circle cx="690" cy="196" r="66" fill="url(#lamplight)"/>
  <rect x="660" y="212" width="60" height="42" rx="3" fill="#b98a67"/>
  <path
    d="M666 233h48M686 223h8M686 244h8"
    stroke="#7d563f"
    stroke-width="3"
    stroke-linecap="round"
  />
  <path fill="#ffe9b8" d="M685 198h10l2 14h-14z"/>
  <path fill="#f2877b" d="M672 199a18 17 0 0 1 36 0z"/>
  <rect x="392" y="236" width="18" height="18" rx="2" fill="#e8917f"/>
  <rect x="413" y="236" width="18" height="18" rx="2" fill="#7cc4b2"/>
  <rect x="402" y="217" width="18" height="18" rx="2" fill="#f0cf77"/>
}

view Landing() {
  <rect x="750" y="116" width="318" height="146" fill="#4d3c62"/>
  <rect x="750" y="116" width="318" height="146" fill="url(#stripes)"/>
  <rect x="986" y="138" width="60" height="116" rx="3" fill="#7b5a55"/>
  <circle cx="996" cy="200" r="4" fill="#e6c27a"/>
  <rect x="780" y="142" width="46" height="36" fill="#6f94a3" stroke="#c9a56b" stroke-width="4"/>
  <path fill="#3f6b5c" d="M782 176l14 -20l10 12l7 -7l11 15z"/>
  <path
    fill="#5a9a6c"
    d="M946 232q-24 -14 -18 -38q15 10 18 30q-4 -30 6 -46q8 22 -2 46q8 -18 22 -22q0 22 -22 30z"
  />
  <path fill="#bd7355" d="M934 230h28l-4 24h-20z"/>
}

view Kitchen() {
  <rect x="32" y="272" width="318" height="250" fill="#38605f"/>
  <rect x="32" y="376" width="318" height="146" fill="url(#tiling)"/>
  <circle class="lamp" cx="176" cy="340" r="110" fill="url(#lamplight)"/>
  <path d="M176 272v20" stroke="#221b36" stroke-width="3"/>
  <path fill="#e9b44c" d="M154 310a22 20 0 0 1 44 0z"/>
  <rect x="42" y="330" width="88" height="6" rx="2" fill="#b98a67"/>
  <rect x="50" y="306" width="18" height="24" rx="4" fill="#e8917f"/>
  <rect x="74" y="298" width="20" height="32" rx="4" fill="#e8dcc0"/>
  <rect x="100" y="312" width="22" height="18" rx="4" fill="#f0cf77"/>
  <rect x="32" y="432" width="102" height="86" fill="#d9c7a3"/>
  <path
    d="M83 440v72M74 456v14M92 456v14"
    stroke="#9c8763"
    stroke-width="3"
    stroke-linecap="round"
  />
  <rect x="32" y="424" width="108" height="10" rx="3" fill="#8a5f48"/>
}

view LivingRoom() {
  <rect x="360" y="272" width="490" height="250" fill="#62425a"/>
  <rect x="360" y="272" width="490" height="250" fill="url(#stripes)"/>
  <circle class="lamp" cx="790" cy="330" r="110" fill="url(#lamplight)"/>
  <Pane x={420} y={296}/>
  <path fill="#b85c62" d="M410 290h22q0 44 -14 78h-8zM492 290h-22q0 44 14 78h8z"/>
  <rect x="700" y="346" width="124" height="6" rx="2" fill="#b98a67"/>
  <path fill="#7cc4b2" d="M708 314h10v32h-10z"/>
  <path fill="#e8917f" d="M720 308h12v38h-12z"/>
  <path fill="#e8dcc0" d="M734 318l9 -2l8 28l-9 2z"/>
  <path fill="#c9a56b" d="M787 324h6v18h7v4h-20v-4h7z"/>
  <path fill="#ffe2a6" d="M779 300h22l9 26h-40z"/>
  <rect x="374" y="436" width="462" height="76" rx="6" fill="#2a2140" opacity=".35"/>
  <path class="bars" d="M374 474H837"/>
  <path d="M374 436H836" stroke="#a58f9e" stroke-width="4" stroke-linecap="round"/>
  <rect x="376" y="494" width="458" height="16" rx="8" fill="#d9b25f"/>
}

view Hall() {
  <rect x="860" y="272" width="208" height="250" fill="#3b4a73"/>
  <rect x="860" y="272" width="208" height="250" fill="url(#dots)"/>
  <rect x="878" y="348" width="76" height="8" rx="3" fill="#b98a67"/>
  <path fill="#e9b44c" d="M896 354q-14 10 -15 74h32q-1 -64 -17 -74z"/>
  <path fill="#b85c62" d="M930 352q-8 30 -6 62h7l3 -44l4 34h7q-1 -32 -8 -52z"/>
  <path fill="#5a9a6c" d="M892 484h15v34h-27q0 -9 12 -12zM924 484h15v34h-27q0 -9 12 -12z"/>
}

view Pane(x: Int, y: Int) {
  <g transform="translate({x} {y})">
    <rect width="62" height="62" rx="3" fill="#171a3d" stroke="#cdbfd6" stroke-width="4"/>
    <path d="M31 0v62M0 31h62" stroke="#cdbfd6" stroke-width="3"/>
    <circle class="star" cx="20" cy="14" r="1.6"/>
    <circle class="star" cx="42" cy="45" r="1.3"/>
  </g>
}
