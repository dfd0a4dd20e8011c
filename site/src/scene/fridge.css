.door { transform-origin: 310px 430px; transition: transform 0.14s ease-out }
.enamel { fill: var(--fridge-door) }
.open .door { transform: scaleX(-0.4) }
.glow { fill: #d9f7ff; opacity: 0; transition: opacity 0.14s }
.open .glow { opacity: 0.2 }
.stock { fill: var(--lettuce); stroke: #5d9c3a; stroke-width: 1.5 }

.mouth { fill: none; stroke: #3b2630; stroke-width: 2; stroke-linecap: round }
.torso { transform-origin: 0 -60px; transition: rotate 0.14s }
.arm { transform-origin: 4px -110px; rotate: -14deg; transition: rotate 0.14s }
.reaching .torso { rotate: 7deg }
.reaching .arm { rotate: -100deg }
