.look-back { display: flex; flex-wrap: wrap; gap: 0.25rem 0.4rem; align-items: center }

.hint { flex: 1 1 0; margin: 0; color: var(--dim); font-size: 0.85rem; line-height: 1.15 }
.icon { width: 2.75rem; background: var(--panel) }
.icon:hover { background: var(--line) }

.night-strip { --thumb: 1.5rem; --chip: 1.15rem; flex-basis: 100%; border-radius: 0.6rem; background: var(--panel); overflow: hidden }
.lanes { position: relative; height: calc(2.6rem + 2 * var(--chip)); margin-inline: calc(var(--thumb) / 2 + 0.15rem) }
ol { margin: 0; padding: 0; list-style: none }
li { margin: 0 }

.hour { position: absolute; inset-block: 0; padding-left: 0.2rem; border-left: 1px solid var(--line); color: var(--dim); font-size: 0.65rem; line-height: 1rem; white-space: nowrap }
.noise, .visit-marker { position: absolute; display: grid; place-items: center; background: var(--tone); color: var(--night) }
.noise { top: 1rem; width: var(--chip); height: var(--chip); border-radius: 0.25rem }
.noise.lower { top: calc(1rem + var(--chip)) }
.noise :global(svg), .visit-marker :global(svg) { width: 80%; height: 80% }
.visit-marker { bottom: 0.1rem; width: 1.15rem; height: 1.4rem; border: 1px solid var(--night); border-radius: 0 0.6rem 0.6rem; cursor: pointer }

.kind-feed { --tone: var(--lettuce) }
.kind-empty { --tone: var(--fridge-sound) }
.kind-raid { --tone: #f7a8bd }

/* Whatever playing on would drop is dimmed. */
.later { position: absolute; inset: 0 -1rem 0 auto; border-left: 2px solid #fff; background: #14162e73; pointer-events: none }

/* The slider lies over the noises, with the middle of its thumb on the picked minute. */
input {
  position: absolute;
  top: 0;
  left: calc(var(--thumb) / -2);
  width: calc(var(--reach) + var(--thumb));
  height: calc(1rem + 2 * var(--chip));
  max-width: none;
  margin: 0;
  padding: 0;
  border: 0;
  background: none;
  outline: none;
  cursor: ew-resize;
  appearance: none;
  touch-action: pan-y;
}

input::-webkit-slider-runnable-track { height: 100%; background: none }
input::-moz-range-track { background: none }
input::-webkit-slider-thumb { width: var(--thumb); height: 100%; margin: 0; border: 2px solid #fff; border-radius: 0.5rem; background: #fff3; box-shadow: none; appearance: none }
input::-moz-range-thumb { box-sizing: border-box; width: var(--thumb); height: 100%; border: 2px solid #fff; border-radius: 0.5rem; background: #fff3 }
.night-strip:has(input:focus-visible) { outline: 2px solid var(--lettuce) }

.visits { display: flex; gap: 0.3rem; overflow: auto; scrollbar-width: thin }
.visits li { display: flex; flex: none }
.no-visits { margin: 0.4rem 0; color: var(--dim); text-align: center }

.visit {
  display: grid;
  gap: 0;
  align-content: start;
  min-height: 2.75rem;
  padding: 0.25rem 0.5rem;
  border: 2px solid transparent;
  border-radius: 0.6rem;
  background: var(--panel);
  font-size: 0.78rem;
  line-height: 1.25;
  text-align: start;
  outline-offset: -2px;
  cursor: pointer;
}

.visit:hover { border-color: var(--line) }
.visit.picked { border-color: var(--tone) }
.visit b { display: flex; gap: 0.3em; align-items: center; color: var(--tone) }
.visit :global(svg) { width: 1.1em; height: 1.1em }

@media (min-width: 56.01rem) and (min-height: 42.01rem) {
  .visits { flex-wrap: wrap; max-height: max(11.5rem, 100dvh - 46rem) }
}

@media (max-width: 34rem), (max-height: 30rem) {
  .hint { font-size: 0.68rem }
  .icon { height: 2rem; min-height: 0 }
  .night-strip { --chip: 0.9rem }
  .visit { padding: 0.15rem 0.4rem; font-size: 0.7rem; line-height: 1.2 }
}

@media (max-height: 36rem) { .look-back :global(.key) { display: none } }

@media (forced-colors: active) {
  .night-strip { outline: 1px solid }
  .noise { border: 1px solid }
  .visit.picked { --tone: HighlightText; border-color: Highlight; background: Highlight; color: HighlightText; outline-color: HighlightText; outline-offset: -4px; forced-color-adjust: none }
}
