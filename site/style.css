@import "stet/look";

@palette { color: #9bdc5a; gray: cool }

:root {
  --night: #14162e;
  --panel: #20234a;
  --well: #101228;
  --line: #454a82;
  --ink: #f3efff;
  --dim: #aeb2dc;
  --lettuce: #9bdc5a;
  --alarm: #ff6b7d;
  --fridge-door: #bfe6ec;
  --fridge-sound: #8fe0f5;
  --radius: 0.7rem;
  --font-heading: "Iowan Old Style", "Palatino Linotype", Palatino, Georgia, serif;
  --font-sans: ui-rounded, "Avenir Next", "Segoe UI", system-ui, sans-serif;
}

html, body { background: var(--night); color: var(--ink) }

.sound-fridge { --tone: var(--fridge-sound) }
.sound-kettle { --tone: #ff9f5a }
.sound-steps { --tone: #c9a2ff }
.sound-door { --tone: #ff8fb1 }
.sound-cuckoo { --tone: #ffd95e }
.sound-pipes { --tone: #5fd6b0 }

@media (prefers-reduced-motion: reduce) {
  *, ::before, ::after { animation: none !important; transition: none !important }
}
