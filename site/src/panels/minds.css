/* app.css fits the cards to the window, by these two variables and --well-height. */
.minds { display: grid; gap: var(--pig-gap); grid-template-columns: var(--pig-columns) }

.mind {
  display: grid;
  gap: 0.4rem;
  padding: 0.5rem 0.7rem 0.4rem;
  border: 2px solid transparent;
  border-radius: 1rem;
  background: var(--panel);
  transition: border-color 0.15s;
}

.mind.squealing { border-color: var(--alarm) }

.who { display: flex; gap: 0.5rem; align-items: center }
.who > svg { flex: none; width: 3.1rem }
h2 { margin: 0; font: 700 1.1rem/1.15 var(--font-heading) }
p { margin: 0 }
hgroup p { color: var(--dim); font-size: 0.75rem; line-height: 1.2 }

.verdict {
  margin-left: auto;
  padding: 0.1rem 0.55rem;
  border-radius: 1rem;
  background: #4d2744;
  color: #ffb3bd;
  font-size: 0.75rem;
  font-weight: 700;
  white-space: nowrap;
}

.verdict.fooled { background: var(--lettuce); color: var(--night) }

.chart { display: flex; gap: 0.3rem }
.column { flex: 1; min-width: 0 }
.as-legend .well { display: none }
.combined { margin-left: 0.35rem }

.well {
  position: relative;
  display: flex;
  flex-direction: column-reverse;
  height: var(--well-height);
  border-radius: 0.3rem;
  background: var(--well);
  overflow: hidden;
}

.well::after { content: ""; position: absolute; inset: auto 0 var(--threshold); border-top: 2px dashed #fff }
.bar { flex: none; background: var(--tone); opacity: 0.72; transition: height 0.35s }
.ringing .bar, .combined .bar { opacity: 1 }
.ringing .well { box-shadow: 0 0 0 2px var(--tone) }
.column:has(.deaf) { opacity: 0.45 }
.column:has(.deaf) .well { background: repeating-linear-gradient(135deg, var(--well) 0 4px, transparent 4px 8px) }

.column p {
  display: grid;
  grid-template-rows: 1.15rem 1.05rem;
  place-items: center;
  margin-top: 0.2rem;
  color: var(--tone, var(--ink));
  font-size: 0.78rem;
  line-height: 1;
  font-variant-numeric: tabular-nums;
}

.column p :global(svg) { width: 1rem; height: 1rem }

/* A sound is named beside its icon wherever there's room. */
.column { container-type: inline-size }
.name { display: flex; gap: 0.2rem; align-items: center }
.name span { display: none }
@container (min-width: 4.4rem) { .name span { display: inline } }

/* In app.css's one column or short window, a card drops its portrait and keeps every figure. */
@media (max-width: 56rem) and (orientation: portrait), (max-width: 38rem), (max-height: 42rem) {
  .mind { grid-template-columns: minmax(0, 1fr); gap: 0.2rem; padding: 0.2rem 0.25rem 0.15rem; border-radius: 0.7rem }
  .who { gap: 0.2rem }
  .mind:not(:only-of-type) .who > svg { display: none }
  h2 { font-size: 0.95rem }
  hgroup p { font-size: 0.65rem; white-space: nowrap }
  .verdict { align-self: start; padding: 0.05rem 0.3rem; font-size: 0.6rem }
  .chart { gap: 0.1rem }
  .combined { margin-left: 0.15rem }
  .column p { grid-template-rows: 0.9rem 0.8rem; margin-top: 0.15rem; font-size: 0.65rem }
  .column p :global(svg) { width: 0.8rem; height: 0.8rem }
}

@media (forced-colors: active) {
  .mind.squealing { outline: 3px solid Highlight }
  .verdict.fooled { background: Highlight; color: HighlightText; outline-color: Highlight; forced-color-adjust: none }
  .verdict:not(:focus-visible), .well { outline: 1px solid; outline-offset: -1px }
  .ringing .well { outline: 2px solid Highlight; outline-offset: 1px }
  .well::after { background: Canvas }
  .bar { background: CanvasText; opacity: 1 }
  .bar + .bar { border-bottom: 1px solid Canvas }

  /* The graph keeps its own colors, so its legend does too. */
  .as-legend .name :global(svg) { border-radius: 0.15rem; background: var(--well); box-shadow: 0 0 0 2px var(--well); color: var(--tone); forced-color-adjust: none }
}
