.ripple circle { fill: var(--tone); fill-opacity: 0.025; stroke: var(--tone); stroke-opacity: 0.55; stroke-width: 2.5 }
.ripple circle:first-of-type { stroke-opacity: 1; stroke-width: 5 }

.steam { fill: none; stroke: #fff; stroke-width: 5; stroke-linecap: round; opacity: 0; transition: opacity 0.3s }
.sounding .steam { opacity: 0.7 }
.sounding .rattles { animation: rattle 0.1s linear infinite }

.walker { opacity: 0; translate: 50px 0; transition: opacity 0.3s, translate 0s 0.3s }
.sounding .walker { opacity: 1; translate: -50px 0; transition: opacity 0.15s, translate 2s steps(6) }

.swings { transform-origin: 1055px 430px; transition: transform 0.25s }
.sounding .swings { transform: scaleX(0.45) }

.pendulum { transform-origin: 0 10px; animation: swing 0.9s ease-in-out infinite alternate }
.bird { transform-origin: 0 -18px; scale: 0; transition: scale 0.15s }
.sounding .bird { scale: 1.3 }

@keyframes rattle { 50% { translate: 2px -2px } }
@keyframes swing { from { rotate: -12deg } to { rotate: 12deg } }
