.coach { min-height: 1.5em; margin: 0; color: var(--dim); font: italic 1.2rem/1.4 var(--font-heading); text-align: center }
.coach.urgent { color: var(--lettuce); font-weight: 700 }

.field-notes { padding: 0.2rem 0.5rem; color: var(--dim); font-size: 0.82rem; line-height: 1.4 }
h2 { margin: 0 0 0.4rem; color: var(--ink); font: 700 1.1rem var(--font-heading) }
ul { display: grid; gap: 0.45rem; margin: 0 0 0.6rem; padding: 0; list-style: none }
li { margin: 0 }
b { color: var(--ink) }

@media (max-width: 34rem) {
  .coach { min-height: 2.8em; font-size: 1.05rem }
  .coach:empty { display: none }
}

@media (max-height: 30rem) { .coach { font-size: 0.85rem; line-height: 1.15 } }
