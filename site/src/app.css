main { display: grid; gap: 0.6rem; max-width: 60rem; margin: auto; padding: 0.75rem 1.25rem; background: none }
h1 { margin: 0; font: italic 700 1.6rem var(--font-heading) }
