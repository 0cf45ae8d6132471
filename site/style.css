@import "stet/look";

@palette { color: #22553d; gray: warm; buttons: ink }

/* By day the page is ink on the paper of a workshop manual, and by night it's a blueprint. */
:root {
  --paper: light-dark(#f3ecda, #10233b);
  --plate: light-dark(#fdf9ee, #152e4d);
  --ink: light-dark(#29241b, #e9f0f8);
  --faint: light-dark(#655c4a, #aebfd4);
  --rule: light-dark(#29241b22, #e9f0f826);
  --alarm: light-dark(#b02a18, #ff9c8a);
  --frost: light-dark(#2c6190, #a6d4ff);
  --safe: light-dark(#22694a, #86e0b4);
  --leaf: light-dark(#c3d3a0, #58875c);
  --petal: light-dark(#f5c747, #dcab2c);
  --husk: light-dark(#e2c69c, #8d714b);

  --background: var(--paper);
  --foreground: var(--ink);
  --card: var(--plate);
  --popover: var(--plate);
  --muted-foreground: var(--faint);
  --secondary: light-dark(#f2e8ce, #0a182b);
  --primary-text: light-dark(#1d5a3f, #86e0b4);
  --accent: var(--secondary);
  --muted: var(--secondary);
  --radius: 2px;
  --font-heading: "Iowan Old Style", "Palatino Linotype", Palatino, Georgia, "Liberation Serif", serif;
  --font-sans: "Helvetica Neue", Helvetica, Arial, sans-serif;
  --font-label: var(--font-sans);
}

dialog { border: 1.5px solid var(--ink) }
dialog h2 { font: 700 1.35rem var(--font-heading) }

/* A plate is a ruled box with a caption. */
.plate { min-width: 0; margin: 0; border: 1.5px solid var(--ink); background: var(--plate) }

.plate > :first-child {
  display: flex;
  flex-wrap: wrap;
  align-items: baseline;
  gap: 0.1rem 0.6rem;
  margin: 0;
  padding: 0.45rem 0.75rem;
  border-bottom: 1px solid var(--ink);
  color: var(--ink);
  font: 1rem var(--font-heading);
}

.plate > :first-child b {
  font: 700 0.75rem var(--font-label);
  letter-spacing: 0.1em;
  text-transform: uppercase;
}

.balloon {
  display: inline-grid;
  flex: none;
  place-items: center;
  width: 1.35rem;
  height: 1.35rem;
  border: 1px solid;
  border-radius: 50%;
  font: 600 0.7rem var(--font-label);
}

.frost-tag {
  display: flex;
  align-items: center;
  gap: 0.25rem;
  padding: 1px 0.35rem;
  background: var(--alarm);
  color: var(--plate);
  font: 700 0.72rem var(--font-label);
  pointer-events: none;
}

/* These are the figure's materials, which its key shares. */
.growing, .flowering, .ripening { height: 9px; border: 1px solid var(--ink) }
.growing { background: var(--leaf) }
.flowering { height: 20px; background: var(--petal) url(./flower.svg) center / 15px space no-repeat }
.margin { height: 20px; border: 1px dashed var(--ink); background: rgb(245 199 71 / 0.3) }

.ripening {
  background: radial-gradient(var(--ink) 0.6px, transparent 1px) 0 0 / 5px 3.5px var(--husk);
}

.frost {
  background: radial-gradient(rgb(90 150 205 / 0.5) 0.7px, transparent 1px) 0 0 / 6px 6px
    rgb(90 150 205 / 0.09);
}

.hatched {
  border-inline: 1px solid var(--alarm);
  background: repeating-linear-gradient(135deg, var(--alarm) 0 1px, transparent 1.6px 4.95px)
    rgb(200 60 30 / 0.1);
}

.mesh {
  --wire: color-mix(in srgb, var(--ink) 35%, transparent);
  border: 1.5px solid var(--ink);
  background: linear-gradient(var(--wire) 1px, transparent 0) 0 0 / 4px 4px,
    linear-gradient(90deg, var(--wire) 1px, transparent 0) 0 0 / 4px 4px;
}

.shaded {
  border-inline: 1.5px solid var(--safe);
  background: color-mix(in srgb, light-dark(#35b273, #57d69a) 24%, transparent);
}

/* A field is a small caption above a row of controls. */
.field { display: grid; align-content: start; gap: 0.2rem }

.field > :first-child {
  color: var(--faint);
  font: 700 0.68rem var(--font-label);
  letter-spacing: 0.09em;
  text-transform: uppercase;
}

.choices { display: flex; flex-wrap: wrap; align-items: center; gap: 0.3rem }
.field select { width: auto; height: 2rem; min-height: 0; padding-block: 0 }

@media print {
  :root { --paper: white; --plate: white }
  .screen-only { display: none !important }
}
