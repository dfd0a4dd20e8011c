/* This sheet shares out the window. Two things stretch to fit it: the house, and the wells that the
   pigs' bars stand in. Each has one formula, and each kind of window below changes its terms. The
   heights that stand for other parts of the page include their gaps, and were fitted by hand. */

/* The house is as tall as its share of the window, less the neighbors that have to fit in that share
   too. The terms on main size the house's column, and those on .stage can shrink the house in it. */
main, .stage {
  --house-shape: 1.96; /* Its drawing is 1100 by 560. */
  --house-width: max(var(--narrowest-house), (var(--house-share) - var(--house-neighbors)) * var(--house-shape));
}

main {
  --house-share: 100dvh;
  --house-neighbors: 17.25rem; /* The header, the timeline, the controls and the coach. */
  --narrowest-house: 26rem;
  --widest-house: 72rem;
  --aside-width: 19rem;
  display: grid;
  grid-template-columns: minmax(0, min(var(--house-width), var(--widest-house))) min(var(--aside-width), 47vw);
  gap: 0.5rem 1.25rem;
  justify-content: center;
  padding: 0.75rem 1.25rem;
  background: none;
  color: var(--ink);
}

.looking-back .stage {
  --house-neighbors: 29.25rem; /* The header, the night's strip, the controls and two rows of visits. */
  --narrowest-house: 12rem;
}

/* A well is as tall as its row's share of the window, less its neighbors: the rest of a pig's
   card, and that row's part of the header. A row with no share to keep to has the tallest wells. */
aside {
  --well-height: clamp(var(--shortest-well), var(--well-share) - var(--well-neighbors), var(--tallest-well));
  --no-limit: calc(var(--tallest-well) + var(--well-neighbors));
  --well-share: var(--no-limit);
  --well-neighbors: 8.4rem;
  --shortest-well: 1.3rem;
  --tallest-well: 5.5rem;
  --pig-columns: repeat(auto-fit, minmax(15rem, 1fr));
  --pig-gap: 0.5rem;
}

/* Four pigs in a column have a quarter each. */
aside:has(:global(.mind):nth-of-type(4)) { --well-share: 25dvh; --well-neighbors: 7.9rem; --shortest-well: 2.6rem }

header { display: flex; flex-wrap: wrap; grid-column: 1 / -1; gap: 0.5rem; align-items: center }
h1 { margin: 0 auto 0 0; font: italic 700 1.6rem var(--font-heading) }
.play, aside { display: grid; gap: 0.7rem; align-content: start; min-width: 0 }
.stage, .cards { grid-area: 1 / 1 }
.stage { width: 100%; max-width: var(--house-width); margin-inline: auto }
.cards { display: grid; place-items: start end; padding: 0.6rem 0.4rem 0 0; pointer-events: none }

/* In a short window, four pigs sit two by two, and looking back takes the header's room. */
@media (max-height: 42rem) {
  main:has(:global(.mind):nth-of-type(4)) { --aside-width: 21rem }
  aside:has(:global(.mind):nth-of-type(4)) { --pig-columns: 1fr 1fr; --well-share: 50dvh; --well-neighbors: 8rem; --shortest-well: 1.3rem }
  .looking-back header { display: none }

  .looking-back .stage {
    --house-neighbors: 20.25rem; /* The night's strip, the controls and one row of visits. */
    --narrowest-house: 11rem;
  }
}

/* On its side, a phone keeps both columns. The house gives up the room, and its neighbors are the
   same as above, but drawn smaller. */
@media (max-height: 30rem) {
  main { gap: 0.3rem 0.75rem; padding: 0.35rem 0.6rem }
  h1 { font-size: 1.2rem }
  .play { gap: 0.3rem }
  .cards { padding: 0.3rem 0.2rem 0 }
  .stage { --house-neighbors: 12.5rem; --narrowest-house: 12rem }
  .looking-back .stage { --house-neighbors: 16.8rem }
  aside { --well-share: 50dvh }
}

/* An upright or narrow window has one column. minds.css uses small cards here, by the same condition. */
@media (max-width: 56rem) and (orientation: portrait), (max-width: 38rem) {
  main { --pig-row-share: 14dvh; grid-template-columns: minmax(0, 1fr); gap: 0.3rem; padding: 0.35rem 0.6rem 0 }
  h1 { font-size: 1.4rem }
  .play { display: contents }
  .stage, .cards { grid-area: auto }
  .looking-back header { display: none }

  /* The house leaves room under the timeline for two rows of pigs, or for the Midnight card. */
  .stage {
    --house-share: calc(100dvh - 2 * var(--pig-row-share));
    --house-neighbors: 19.2rem; /* The header, the timeline, the controls and what the pigs need beyond their share. */
    --narrowest-house: 12rem;
  }

  .looking-back .stage {
    --house-neighbors: 22.2rem; /* The night's strip and a row of visits take the header's and the timeline's place. */
    --narrowest-house: 8rem;
  }

  aside { --pig-columns: repeat(auto-fit, minmax(9rem, 1fr)); --pig-gap: 0.3rem; --well-share: var(--no-limit); --tallest-well: 3.6rem }
  aside:has(:global(.mind):nth-of-type(4)) { --well-share: var(--pig-row-share); --well-neighbors: 3.6rem; --shortest-well: 1.3rem }

  /* The controls stay under the thumb while the rest scrolls, with the button below the gauges. */
  .play :global(.controls) {
    position: sticky;
    bottom: 0;
    z-index: 1;
    order: 1;
    grid-template-columns: 1fr 1fr;
    gap: 0.4rem 1rem;
    margin-inline: -0.6rem;
    padding: 0.3rem 0.9rem 0.75rem;
    background: var(--panel);
    box-shadow: 0 -0.4rem 1rem #0007;
  }

  .play :global(.hold), .play :global(.choices) { grid-area: 2 / 1 / 3 / 3 }

  /* If there's no room under the timeline, a card rides up over it to clear the controls. */
  .cards { --controls-height: 6.7rem; position: sticky; bottom: var(--controls-height); place-items: center; padding: 0.4rem 0 }
  .cards:empty { display: none }
}

/* A short phone has room for only one row of header. */
@media (max-width: 34rem) and (max-height: 50rem) {
  header { flex-wrap: nowrap; gap: 0.1rem }
  h1 { flex: none; width: 4.9rem; font-size: 0.8rem; line-height: 1.15 }
}
