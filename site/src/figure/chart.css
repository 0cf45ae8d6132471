figcaption small { margin-left: auto; color: var(--faint); font-size: 0.9rem; font-style: italic }

.drawing {
  --names: 12.5rem;
  --row: 2.25rem;
  --bar-middle: calc(var(--row) / 2);
  --axis: 1.6rem;
  position: relative;
  padding-block: calc(var(--axis) + 1rem) 0.6rem;
  overflow: clip;
}

/* This lies behind the lanes, and is as wide as they are, so it shares their scale. */
.underlay { position: absolute; inset: 0 0 0 var(--names); pointer-events: none }

.month { inset-block: 0; border-left: 1px solid var(--rule) }

.month span {
  display: block;
  overflow: hidden;
  border-bottom: 1px solid var(--ink);
  font: 600 0.72rem / var(--axis) var(--font-label);
  letter-spacing: 0.1em;
  text-align: center;
  text-transform: uppercase;
  white-space: nowrap;
}

.spring, .autumn { inset-block: calc(var(--axis) + 1px) 0; color: var(--frost) }
.spring { border-right: 1.5px dashed; text-align: right }
.autumn { border-left: 1.5px dashed }
.frost span { display: block; padding: 3px 5px; font: 0.7rem / 1.1 var(--font-label) }
.frost b { white-space: nowrap }

section, .plantings { position: relative }
section + section { margin-top: 0.25rem; border-top: 1px solid var(--rule) }
h2 { margin: 0; padding: 0.3rem 0.75rem 0; font: 600 0.95rem / 1.25 var(--font-heading) }

.bare {
  position: relative;
  margin: 4rem 0 4rem var(--names);
  font: italic 1.1rem var(--font-heading);
  text-align: center;
}

.plantings, .planting, .cage-row { display: grid; grid-template-columns: var(--names) minmax(0, 1fr) }
.planting { grid-column: 1 / -1; break-inside: avoid }
.lane { position: relative; display: flex; align-items: center; min-height: var(--row) }

.name {
  display: flex;
  align-items: center;
  justify-content: start;
  gap: 0.45rem;
  min-width: 0;
  height: var(--row);
  min-height: 0;
  padding-inline: 0.75rem 0.25rem;
  font-size: 0.85rem;
}

.is-selected { background: color-mix(in srgb, var(--ink) 6%, transparent) }
.is-selected .name { font-weight: 700 }
.is-selected .balloon { border-color: var(--ink); background: var(--ink); color: var(--plate) }
.safe { inset-block: 0 }

/* The dates beside the selected bar must not hide its shading. */
.is-selected { --label-opacity: 0% }

.name span { overflow: hidden; text-overflow: ellipsis; white-space: nowrap }
.title { display: flex; flex-direction: column; column-gap: 0.45rem; line-height: 1.2; text-align: start }
.sown { display: flex; align-items: center; gap: 0.2rem; color: var(--safe); font: 700 0.68rem var(--font-label) }
.sown :global(svg) { width: 0.7rem; height: 0.7rem }

/* The tags stay at the lane's edges, since the end of a late bar may be out of sight. */
.late-tag { position: absolute; top: -0.15rem; right: 2px; pointer-events: none }

/* It has to fit between its own bar's date and that of the row above. */
.late-tag :global(.frost-tag) { padding-block: 0; line-height: 1.15 }

/* An early bar leaves no room beside it, so its tag has a line of its own, underneath. */
.early-tag :global(.frost-tag) { position: relative; margin: calc(var(--row) + 2px) 2px 2px }

.rota { --row: 1.7rem; border-top: 1px solid var(--ink) }
.rota i { margin-inline: auto; color: var(--faint); font: italic 0.85rem var(--font-heading) }
.turn { display: grid; place-content: center; height: 1.4rem }
.rota .balloon { width: 1.05rem; height: 1.05rem; background: var(--plate); font-size: 0.6rem }
.cage-row { break-inside: avoid }

.turns {
  display: flex;
  flex-wrap: wrap;
  grid-column: -2 / -1;
  justify-content: center;
  gap: 0.15rem 0.9rem;
  margin: 0;
  padding: 0.1rem 0.5rem 0.5rem;
  font: 0.72rem var(--font-label);
  overflow-wrap: anywhere;
}

.turns li { display: flex; align-items: center; gap: 0.3rem; margin: 0; background: var(--plate) }

.legend {
  display: flex;
  flex-wrap: wrap;
  gap: 0.4rem 1rem;
  margin: 0;
  padding: 0.6rem 0.75rem;
  border-top: 1px solid var(--ink);
  font: 0.75rem var(--font-label);
}

.legend li { display: flex; align-items: center; gap: 0.35rem; margin: 0 }
.legend i { width: 1.4rem; height: 1rem }

/* This is as much of the window as Fig. 2's sheet can cover. */
@media screen and (width < 60rem) {
  .is-selected, .is-selected :global(.bar) { scroll-margin-bottom: calc(45dvh + 0.5rem) }
}

/* On a phone each name goes above its bar, so that the calendar has the whole width. */
@media screen and (width < 40rem) {
  .drawing {
    --names: 0px;
    --name-line: 1.25rem;
    --row: 2.5rem; /* This has room for a bar's focus outline. */
    --bar-middle: calc(var(--name-line) + var(--row) / 2);
    padding-top: calc(var(--axis) + 1.9rem);
  }

  .planting, .cage-row { grid-template-columns: minmax(0, 1fr) }
  .name { position: relative; justify-self: start; max-width: 70%; height: var(--name-line); font-size: 0.8rem }
  .title { flex-direction: row }
  .balloon { width: 1.05rem; height: 1.05rem; font-size: 0.6rem }
  .month span { font-size: 0.62rem; letter-spacing: 0 }
  .late-tag { top: calc(-1 * var(--name-line)) }

  /* The mark takes the tag's place beside the name. */
  .is-already-sown .name { max-width: 100% }
  .is-already-sown .late-tag { position: relative; top: 0; margin-left: auto }
  .is-already-sown .late-tag :global(.frost-tag) { margin-block: calc(var(--row) + 2px) 2px }
}
