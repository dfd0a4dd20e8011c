/* Each card is a note, of the kind that's stuck to a fridge. */
.note {
  position: relative;
  display: grid;
  gap: 0.55rem;
  width: min(100%, 21.5rem);
  padding: 1.1rem 1.2rem;
  border-radius: 0.35rem;
  background: #fff6e0;
  box-shadow: 0 0.6rem 2rem #0008;
  color: #33263a;
  rotate: -0.6deg;
  pointer-events: auto;
  animation: stick 0.25s ease-out;
}

.note::before {
  content: "";
  position: absolute;
  top: -0.5rem;
  left: calc(50% - 0.6rem);
  width: 1.2rem;
  height: 1.2rem;
  border-radius: 50%;
  background: #e2606b;
  box-shadow: 0 2px 2px #0005;
}

h2 { margin: 0; color: inherit; font: 700 1.35rem/1.15 var(--font-heading) }
p { margin: 0; font-size: 0.9rem; line-height: 1.45 }
.hindsight { font-weight: 700 }
footer { display: flex; flex-wrap: wrap; gap: 0.5rem; margin-top: 0.2rem }

button { border: 2px solid #33263a; background: none; color: #33263a; font-weight: 700; outline-color: #c2334d }
button:hover { background: #f0dfb8 }
.go { background: #33263a; color: #fff6e0 }
.go:hover { background: #54405f }
kbd { border-color: #fff6; background: none; color: inherit }

.stars { display: grid; gap: 0.15rem; margin: 0; padding: 0; list-style: none; font-size: 0.85rem }
.stars li { display: flex; gap: 0.45rem; align-items: center; margin: 0; color: #75677a }
.stars .earned { color: inherit; font-weight: 600 }
.earned :global(svg) { fill: #ffc93c; color: #b97c00 }
.one-go { display: flex; gap: 0.45rem; align-items: center; font-weight: 700 }
.one-go :global(svg) { fill: var(--lettuce); color: #4a7d2c }

@media (max-width: 34rem), (max-height: 30rem) {
  .note { gap: 0.35rem; width: 100%; padding: 0.7rem 0.8rem }
  h2 { font-size: 1.15rem }
  p { font-size: 0.8rem; line-height: 1.35 }
  footer { gap: 0.4rem }
  button { padding-inline: 0.5rem; font-size: 0.8rem }
}

@media (forced-colors: active) {
  .note { outline: 2px solid }
  .note::before { display: none }
}

@keyframes stick { from { opacity: 0; scale: 1.06 } }
