.timeline { display: flex; flex-wrap: wrap; gap: 0.2rem 0.4rem; align-items: center }

.clock {
  flex: none;
  width: 5.4rem;
  margin: 0;
  font: 700 1.2rem var(--font-heading);
  font-variant-numeric: tabular-nums lining-nums;
  white-space: nowrap;
}

.strip { position: relative; flex: 1; height: 2.6rem; border-radius: 0.6rem; background: var(--panel); overflow: hidden }
ol { margin: 0; padding: 0; list-style: none }

.marker {
  position: absolute;
  inset-block: 0.35rem;
  display: flex;
  gap: 0.15rem;
  align-items: center;
  margin: 0;
  padding-left: 0.25rem;
  border-radius: 0.35rem;
  background: linear-gradient(90deg, var(--tone) 35%, color-mix(in srgb, var(--tone) 30%, transparent));
  color: var(--night);
  transition: opacity 0.6s;
}

.marker :global(svg) { flex: none; width: 1.2rem; height: 1.2rem }
.marker .moon { width: 0.8rem; height: 0.8rem; fill: currentColor }
.marker.abed { opacity: 0.1 }

.hand, .raid-span { position: absolute; inset-block: 0; pointer-events: none }
.hand { width: 3px; margin-left: -1px; background: #fff; box-shadow: 0 0 8px #fff }
.raid-span { border: 2px dashed var(--fridge-sound); border-radius: 0.3rem; background: color-mix(in srgb, var(--fridge-sound) 18.8%, transparent) }

/* A short marker has its moon under its icon. */
.strip { container-type: inline-size }

@container (max-width: 36rem) {
  .marker { inset-block: 0.12rem; flex-direction: column; gap: 0; align-items: start; justify-content: center; padding-left: 0.12rem }
  .marker :global(svg) { width: 1rem; height: 1rem }
  .marker .moon { width: 0.65rem; height: 0.65rem; margin-left: 0.15rem }
}

.key { display: flex; flex-basis: 100%; flex-wrap: wrap; order: 2; column-gap: 1.2rem; justify-content: center; margin: 0; padding: 0 }
.key li { display: flex; gap: 0.2em; align-items: center; margin: 0; color: var(--tone); font-size: 0.8rem; line-height: 1rem }
.key :global(svg) { width: 1.15em; height: 1.15em }

@media (max-width: 34rem), (max-height: 30rem) {
  .timeline { gap: 0.1rem }
  .strip { height: 2rem }
  button { height: 2rem; min-height: 0 }
  .key { column-gap: clamp(0.2rem, 8vw - 1.4rem, 0.6rem) }
  .key li { font-size: clamp(0.6rem, 2.9vw, 0.7rem) }
}

@media (max-width: 34rem) {
  .timeline .clock { flex: 1 }
  .strip { order: 1; flex-basis: 100% }
}

@media (forced-colors: active) {
  .strip { outline: 1px solid }
  .marker { border: 1px solid }
  .hand { background: CanvasText; outline: 1px solid Canvas }
}
