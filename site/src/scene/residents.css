.wheek {
  fill: #fff;
  stroke: #c2334d;
  stroke-width: 6;
  stroke-linejoin: round;
  paint-order: stroke;
  font: 900 21px var(--font-sans);
  text-anchor: middle;
  animation: shriek 0.2s ease-in-out infinite alternate;
}

@keyframes shriek { from { rotate: -4deg } to { rotate: 3deg } }

.in-ear circle { fill: var(--tone); stroke: var(--night); stroke-width: 2 }
.in-ear { color: var(--night) }
.flying-leaf { fill: var(--lettuce); stroke: #5d9c3a; stroke-width: 2 }

.lesson {
  fill: var(--tone);
  stroke: var(--night);
  stroke-width: 5;
  stroke-linejoin: round;
  paint-order: stroke;
  font: 700 16px var(--font-sans);
  text-anchor: middle;
}
