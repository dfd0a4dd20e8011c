.curves { display: grid; grid-template-rows: minmax(0, 1fr) auto; height: var(--well-height); margin: 0 0 -0.4rem }
svg { width: 100%; height: 100%; border-radius: 0.3rem; background: var(--well) }
path { fill: none; stroke-linejoin: round; vector-effect: non-scaling-stroke }
.curve { stroke: var(--tone); stroke-width: 2.5 }
.threshold { stroke: #fff; stroke-width: 1.5; stroke-dasharray: 5 4 }
figcaption { display: flex; justify-content: space-between; margin: 0; color: var(--dim); font-size: 0.65rem }
