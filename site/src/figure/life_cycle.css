svg { display: block; width: 100%; max-width: 24rem; margin-inline: auto }
path, ellipse, circle { fill: none; stroke: var(--ink); stroke-linejoin: round }
.thin { stroke-width: 0.6 }
.ink { fill: var(--ink) }
.leaf { fill: var(--leaf) }
.petal { fill: var(--petal) }
.husk { fill: var(--husk) }
.forgone { opacity: 0.25; stroke-dasharray: 2 2 }

text { fill: var(--ink); font: 11px var(--font-label); text-anchor: middle }
.date { font-size: 12.5px; font-weight: 700 }
.label { fill: var(--faint); font: italic 12.5px var(--font-heading) }
