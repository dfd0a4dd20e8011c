.coat-biscuit { --coat: #e8a55c; --patch: #c9783a; --blaze: #fff3df }
.coat-mabel { --coat: #f8efe2; --patch: #4a3a3f; --blaze: #eab27a }
.coat-pickle { --coat: #b9764c; --patch: #6d4433; --blaze: #f1d3a6 }
.coat-admiral { --coat: #a9adbd; --patch: #777c92; --blaze: #f6f4f8 }

.coat { fill: var(--coat) }
.patch { fill: var(--patch) }
.blaze { fill: var(--blaze) }
.skin { fill: #ee9c9c }
.cheek { fill: #f4837d; opacity: 0.4 }
.eye { fill: #241a24 }
.leaf { fill: var(--lettuce); stroke: #5d9c3a; stroke-width: 1.5 }
.line { fill: none; stroke: #3b2630; stroke-width: 2; stroke-linecap: round; stroke-linejoin: round }
.whiskers { stroke: #fff; stroke-opacity: 0.7; stroke-linecap: round }

.ear {
  fill: #dd8b8b;
  stroke: var(--patch);
  stroke-width: 2.5;
  transform-origin: -10px -16px;
  transition: transform 0.15s;
}

.figure { transform-origin: 28px 29px; transition: rotate 0.15s; animation: breathe 2.6s ease-in-out infinite }
.mood-listening .figure { rotate: 5deg }
.mood-listening .ear, .mood-squealing .ear { transform: rotate(-28deg) scale(1.3) }
.mood-squealing .figure { rotate: 16deg; animation: bounce 0.2s ease-in-out infinite }
.mood-munching .figure { rotate: -2deg; animation: breathe 0.18s infinite }

.head { fill: #f6c9a8 }
.awake .head { fill: #f59f8e }
.rails { fill: none; stroke: #d8ab7e; stroke-width: 5; stroke-linecap: round }
.sleeper { transform-origin: 0 24px; animation: breathe 3.4s ease-in-out infinite }
.restless .sleeper { animation: toss-and-turn 0.7s ease-in-out infinite }
.awake .sleeper { animation: bounce 0.25s ease-in-out infinite }
.snore { fill: #d9dcff; text-anchor: middle; font: italic 700 22px var(--font-heading) }
.awake .snore { fill: var(--alarm); font-size: 32px }

@keyframes breathe { 50% { scale: 1 1.04 } }
@keyframes bounce { 50% { translate: 0 -4px } }
@keyframes toss-and-turn { 25% { rotate: -2deg } 75% { rotate: 2deg } }
