/* The house is as wide as it can be while the button still fits in the window. */
main {
  display: grid;
  grid-template-columns: minmax(0, clamp(26rem, (100dvh - 17.25rem) * 1.96, 72rem)) min(var(--aside-width, 19rem), 47vw);
  gap: 0.5rem 1.25rem;
  justify-content: center;
  padding: 0.75rem 1.25rem;
  background: none;
  color: var(--ink);
}

header { display: flex; flex-wrap: wrap; grid-column: 1 / -1; gap: 0.5rem; align-items: center }
h1 { margin: 0 auto 0 0; font: italic 700 1.6rem var(--font-heading) }
.play, aside { display: grid; gap: 0.7rem; align-content: start; min-width: 0 }
.stage, .cards { grid-area: 1 / 1 }
.cards { display: grid; place-items: start end; padding: 0.6rem 0.4rem 0 0; pointer-events: none }

.stage { width: 100%; margin-inline: auto }

/* Four pigs sit two by two when the window is too short for a column of them. */
@media (max-height: 42rem) {
  main:has(:global(.mind):nth-of-type(4)) { --aside-width: 21rem }
}

/* On its side, a phone keeps both columns, and the house gives up the room. */
@media (max-height: 30rem) {
  main { gap: 0.3rem 0.75rem; padding: 0.35rem 0.6rem }
  h1 { font-size: 1.2rem }
  .play { gap: 0.3rem }
  .stage { max-width: max(12rem, (100dvh - 12.5rem) * 1.96) }
  .cards { padding: 0.3rem 0.2rem 0 }
}

/* In one column, the button stays under the thumb while the rest scrolls. */
@media (max-width: 56rem) and (orientation: portrait), (max-width: 38rem) {
  main { grid-template-columns: minmax(0, 1fr); gap: 0.3rem; padding: 0.35rem 0.6rem 0 }
  h1 { font-size: 1.4rem }
  .play { display: contents }
  .stage, .cards { grid-area: auto }

  /* The house leaves room under the timeline for four pigs, or for the Midnight card. */
  .stage { max-width: max(12rem, (72dvh - 19.2rem) * 1.96) }

  /* If there's no room under the timeline, a card rides up over it to clear the controls. */
  .cards { position: sticky; bottom: 6.7rem; place-items: center; padding: 0.4rem 0 }
  .cards:empty { display: none }
}

/* A short phone has room for only one row of header. */
@media (max-width: 34rem) and (max-height: 50rem) {
  header { flex-wrap: nowrap; gap: 0.1rem }
  h1 { flex: none; width: 4.9rem; font-size: 0.8rem; line-height: 1.15 }
}

/* Looking back takes more room under the house, and a small window gives up its header for it. */
.looking-back .stage { max-width: max(12rem, (100dvh - 29.25rem) * 1.96) }

@media (max-height: 42rem) {
  .looking-back header { display: none }
  .looking-back .stage { max-width: max(11rem, (100dvh - 20.25rem) * 1.96) }
}

@media (max-height: 30rem) {
  .looking-back .stage { max-width: max(11rem, (100dvh - 16.8rem) * 1.96) }
}

@media (max-width: 56rem) and (orientation: portrait), (max-width: 38rem) {
  .looking-back header { display: none }
  .looking-back .stage { max-width: max(8rem, (72dvh - 22.2rem) * 1.96) }
}
