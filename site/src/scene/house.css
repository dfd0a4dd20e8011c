.house { display: block; width: 100%; user-select: none }
.darkness { fill: #0b0c2a; opacity: 0; transition: opacity 0.8s }
.dark-house { --lamps: 0 }
.dark-house .darkness { opacity: 0.55 }

.wheek {
  fill: #fff;
  stroke: #c2334d;
  stroke-width: 6;
  stroke-linejoin: round;
  paint-order: stroke;
  font: 900 21px var(--font-sans);
  text-anchor: middle;
  animation: shriek 0.2s ease-in-out infinite alternate;
}

@keyframes shriek { from { rotate: -4deg } to { rotate: 3deg } }
