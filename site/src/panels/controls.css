/* In a window of one column, app.css lays these out in two rows. */
.controls {
  display: grid;
  grid-template-columns: 1fr minmax(0, 1.25fr) 1fr;
  gap: 1.25rem;
  align-items: center;
}

.hold {
  display: grid;
  gap: 0.1rem;
  padding: 0.7rem 1rem;
  border-radius: 1.1rem;
  background: linear-gradient(90deg, var(--lettuce) var(--filled), var(--fridge-door) var(--filled));
  box-shadow: 0 5px 0 #5f8794;
  color: #14233a;
  text-align: center;
  cursor: pointer;
  touch-action: none;
  user-select: none;
  -webkit-user-select: none;
  -webkit-touch-callout: none;
  transition: translate 0.06s, box-shadow 0.06s, opacity 0.2s;
}

.hold strong { font: 700 1.25rem/1.2 var(--font-heading) }
.hold small { color: inherit }
.hold.held { translate: 0 4px; box-shadow: 0 1px 0 #5f8794 }

.choices { display: flex; gap: 0.4rem }
.choices button { flex: auto; min-width: 0; min-height: 2.75rem; padding: 0.2rem 0.4rem; line-height: 1.15; white-space: normal; background: var(--line); font-weight: 700 }
.choices .go { background: var(--fridge-door); color: #14233a }
.choices button:hover { filter: brightness(1.1) }

.gauge { display: grid; grid-template-columns: minmax(0, 1fr); gap: 0.35rem; min-width: 0 }
.gauge p { display: flex; flex-wrap: wrap; column-gap: 0.5rem; justify-content: space-between; margin: 0; font-size: 0.9rem }
.gauge p span { color: var(--dim) }

.leaves { display: flex; height: 1.1rem; color: var(--lettuce) }
.leaves span { display: flex; flex: 0 1 1.4rem; min-width: 0 }
.leaves :global(svg) { width: 1.1rem; max-width: 100%; height: 1.1rem }
.leaves .gone { color: var(--line) }

/* The notch marks the half that a star depends on. */
.track { position: relative; height: 1.1rem; border-radius: 1rem; background: var(--well); overflow: hidden }
.track::after { content: ""; position: absolute; inset: 0 calc(100% - var(--notch)) 0 auto; border-right: 2px solid var(--line) }
.fill { height: 100%; background: #f0cf77; transition: width 0.05s linear }
.restless .fill { background: var(--alarm) }

.hold[aria-disabled="true"] { opacity: 0.4; cursor: default }

@media (max-width: 56rem) and (max-height: 50rem), (max-height: 30rem) {
  .hold { gap: 0; padding-block: 0.3rem }
  .gauge { gap: 0.1rem }
  .gauge p { font-size: 0.75rem; line-height: 1rem }
  .track, .leaves, .leaves :global(svg) { height: 0.85rem }
}

@media (max-height: 30rem) {
  .controls { grid-template-columns: 1fr minmax(0, 1.5fr) 1fr; gap: 0.6rem }
  .hold { padding: 0.35rem }
  .hold strong { font-size: clamp(0.85rem, 2.1vw, 1.05rem) }
  .hold small, .gauge p { font-size: 0.7rem }
  .choices button { font-size: 0.75rem }
}

/* A contrast theme drops every fill that isn't in its own colors. */
@media (forced-colors: active) {
  .hold, .hold.held { border-color: CanvasText; background: linear-gradient(90deg, CanvasText var(--filled), Canvas var(--filled)); box-shadow: none; color: #fff; outline-color: Highlight; forced-color-adjust: none }

  /* The words are the opposite of whatever is behind them, as the fill goes by. */
  .hold > * { mix-blend-mode: difference }

  .leaves :global(svg) { fill: currentColor }
  .gone :global(svg) { scale: 0.3 }
  .track { outline: 1px solid }
  .track::after { width: 4px; background: Canvas }
  .fill, .restless .fill { background: CanvasText }
  .restless .track { outline: 3px double; outline-offset: 1px }
}
