nav { display: flex; gap: 0.3rem }

button {
  position: relative;
  display: grid;
  flex: 1;
  justify-items: center;
  min-width: 2.8rem;
  padding: 0.25rem 0.3rem;
  border-radius: 0.6rem;
  background: var(--panel);
  color: var(--dim);
  line-height: 1.1;
  cursor: pointer;
}

button:hover { color: var(--ink) }
button[aria-current="step"] { box-shadow: inset 0 0 0 2px var(--fridge-door); color: var(--ink) }
.pips { color: var(--line); font-size: 0.65rem }
.lit { color: #ffc93c }
.mark { position: absolute; top: 0.2rem; right: 0.1rem; width: 0.75rem; height: 0.75rem; color: var(--lettuce); fill: currentColor }

@media (max-width: 34rem) {
  nav { flex-basis: 100%; gap: 0.2rem; min-width: 0 }
  button { min-width: 0; padding-inline: 0 }
}

@media (max-width: 34rem) and (max-height: 50rem), (max-height: 30rem) {
  button { padding-block: 0.2rem }
  .pips { font-size: 0.6rem }
}

/* A contrast theme has one color for every star, so those still to be won shrink to dots. */
@media (forced-colors: active) {
  button[aria-current="step"] { border-color: Highlight; background: ButtonFace; box-shadow: inset 0 0 0 2px Highlight; color: ButtonText; outline-color: Highlight; forced-color-adjust: none }
  .pips, .lit, .mark { color: ButtonText }
  .pips span:not(.lit) { display: inline-block; scale: 0.35 }
}
