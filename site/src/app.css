/* The house is as wide as it can be while the button still fits in the window. */
main {
  display: grid;
  grid-template-columns: minmax(0, clamp(26rem, (100dvh - 16rem) * 1.96, 72rem)) 19rem;
  gap: 0.5rem 1.25rem;
  justify-content: center;
  padding: 0.75rem 1.25rem;
  background: none;
  color: var(--ink);
}

header { display: flex; flex-wrap: wrap; grid-column: 1 / -1; gap: 0.5rem; align-items: center }
h1 { margin: 0 auto 0 0; font: italic 700 1.6rem var(--font-heading) }
.play, aside { display: grid; gap: 0.7rem; align-content: start; min-width: 0 }
.stage, .cards { grid-area: 1 / 1 }
.cards { display: grid; place-items: start end; padding: 0.6rem 0.4rem 0 0; pointer-events: none }

/* In one column, the button stays under the thumb while the rest scrolls. */
@media (max-width: 56rem) and (orientation: portrait), (max-width: 40rem) {
  main { grid-template-columns: minmax(0, 1fr); padding: 0.6rem 0.6rem 0 }
  h1 { font-size: 1.4rem }
  .play { display: contents }
  .stage, .cards { grid-area: auto }

  /* If there's no room under the timeline, a card rides up over it to clear the controls. */
  .cards { position: sticky; bottom: 9rem; place-items: center; padding: 0.4rem 0 }
  .cards:empty { display: none }
}
